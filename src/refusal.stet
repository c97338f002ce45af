// Why a request was refused. The caller gets "ERR", the case's name and its advice.
pub table Refusal | advice: Str {
  unknown         | "that isn't a command"
  long            | "that line is too long"
  login           | "begin with LOGIN and your token"
  busy            | "try again later"
}
