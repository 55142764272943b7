// Why a command was refused. The client gets "ERR" and the case's name, and nothing has changed.
pub type Rejection =
  | unknown    // There's no such command.
  | arguments  // It has too few or too many arguments.
  | structure  // The structure's name isn't allowed.
  | view       // The view's name isn't allowed.
  | size       // The size is malformed or out of range.
  | range      // A range of residues is malformed, backward or out of range.
  | color      // A color is missing or malformed.
