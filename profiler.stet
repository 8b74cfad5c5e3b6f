// Profiles columns of raw text in one pass: each one's narrowest type, its blanks, its lengths and
// its common character patterns, with examples of the exceptions.

pub module

import ./src/types

pub type Type = types.Type
