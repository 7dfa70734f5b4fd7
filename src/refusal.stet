// Why a request was refused. Its sender gets "ERR" and the case's name.
pub type Refusal =
  | unknown  // There's no such command.
  | bad      // An argument is missing, malformed or out of range.
  | missing  // There's no such job.
  | exists   // A job already has that name.
