// Why a command was refused. The client gets "ERR" and the case's name. Nothing has changed, unless
// it's `unsure`.
pub type Rejection =
  | denied      // The first line isn't MEMBER or RENDERER with a known token.
  | busy        // The server can't do it now, but may be able to later.
  | unsure      // The disk failed, and the change may have been saved.
  | long        // The line is too long.
  | unknown     // There's no such command for this kind of caller.
  | arguments   // It has too few or too many arguments, or its attempt isn't a number.
  | priority    // The priority isn't from 0 to 9.
  | structure   // The structure's name isn't allowed.
  | view        // The view's name isn't allowed.
  | size        // The size is malformed or out of range.
  | range       // A range of residues is malformed, backward or out of range.
  | color       // A color is missing or malformed.
  | detail      // The figure's standard form would have too many ranges.
  | seconds     // The time to wait is malformed or out of range.
  | missing     // The caller has no such job.
  | quota       // The member has too many open requests.
  | stale       // That isn't the job's latest attempt, so another renderer may have it.
  | started     // The job is being rendered, so it's too late to resize.
  | finished    // The job already has a result.
  | unfinished  // The job has no result yet.
  | failed      // The job has no picture, because its renderer gave up.
