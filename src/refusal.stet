// Why a request or a camera's report was refused. Its sender gets "ERR" and the case's name.
pub type Refusal =
  | unknown     // There's no such command.
  | bad         // An argument is missing, malformed or out of range.
  | missing     // There's no such job, run, letter, tray or position.
  | exists      // A job already has that name.
  | running     // The line has been started already.
  | stopped     // The line hasn't been started.
  | late        // The server has gone past the report's cycle.
  | ahead       // The report's cycle is too far beyond the one that the server is waiting for.
  | waiting     // Some of what it's about is still on the line, or hasn't been judged yet.
  | miscounted  // The tray's positions can't be trusted, so it can only be scrapped.
  | pulls       // The tray still has envelopes to pull.
  | count       // The operator's count of the envelopes in the tray isn't the server's.
  | label       // The label is spent, or the exit has stacked an envelope under it.
  | position    // It isn't the hand tray's next position.
  | nothing     // None of the job's letters is listed for reprinting.
  | unfinished  // The job has letters that haven't been mailed.
  | begun       // The job has a letter that's complete or mailed, or has had reprints.
