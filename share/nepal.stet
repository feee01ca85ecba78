// An offer's deadline is given in Nepal's time, both on the page and in the mail.
pub const nepal_zone = "Asia/Kathmandu"
