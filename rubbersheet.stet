// Reversible rubber sheet warps.

pub module
