// Why a request was refused. The caller gets "ERR", the case's name and its advice.
pub table Refusal | advice: Str {
  unknown         | "that isn't a command"
  long            | "that line is too long"
  login           | "begin with LOGIN and your token"
  taken           | "that offer's room has been booked"
  late            | "that offer's start has passed"
  quota           | "you have as many bookings as one researcher may"
  full            | "the server has as many bookings as it can keep"
  busy            | "try again later"
}
