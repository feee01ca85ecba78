// The server only saves an overload that the operator has agreed to, since their screen may be
// behind. It refuses any other with this code, and the page then asks them.
pub const not_agreed = "overload-not-agreed"
