// Spreads a record of readings across packets, so that a loss adds noise and never leaves a hole.

pub module
