#!/usr/bin/env python3
"""Runs the memory cases that are too slow for test/. README.md says how to run it."""
import pathlib
import signal
import sys

sys.path.insert(0, str(pathlib.Path(__file__).resolve().parent.parent / "test"))

import deliver
import restart_random_figures
import restart_when_full


def main():
    for stop_signal in [signal.SIGTERM, signal.SIGKILL]:
        restart_when_full.cancel_after_restart("128M", 250, stop_signal)
        restart_when_full.cancel_after_restart("400M", 1_000, stop_signal)
    restart_when_full.work_after_restart("400M", 400, lease=20)
    deliver.deliver_at_advised_limit(1_000)
    for seed in range(24):
        restart_random_figures.fill_and_restart(seed)
        deliver.deliver_with_any_memory(seed)


if __name__ == "__main__":
    main()
