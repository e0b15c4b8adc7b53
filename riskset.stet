// Draws controls for each failure or departure from the subjects that were still at risk at that
// moment.

pub module
