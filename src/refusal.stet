// Why a request was refused. The caller gets "ERR", the case's name and its advice.
pub table Refusal | advice: Str {
  unknown         | "the commands are JOB, REFINE, ACCEPT, ABANDON, BOOKINGS, SOONER, MOVE, EXTEND, CANCEL and QUIT"
  long            | "that line is too long"
  login           | "begin with LOGIN and your token"
  incomplete      | "a job needs memory= and sizes="
  terms           | "the terms are memory=, sizes=, restart=, pieces=, after= and by=, each given once"
  memory          | "write memory like 500M or 64G, up to 1024T"
  sizes           | "list up to 16 different processor counts with their running times, like 16:20h,64:5h30m"
  restart         | "write the restart time like 10m or 0m, or never if the job can't pause"
  pieces          | "allow from 1 to 16 pieces"
  time            | "write a time like 2027-03-01T09:00Z or 2027-03-01T10:00+01:00, or any"
  job             | "describe a job first, with JOB"
  number          | "give one number, as in ACCEPT 2"
  length          | "give one length of time, as in EXTEND 2 1h30m, that ends the booking within the year 9999"
  missing         | "you have nothing with that number"
  lapsed          | "that offer is no longer open"
  taken           | "that offer's room has been booked"
  late            | "that offer's start has passed"
  begun           | "that booking has begun, so it can't be moved"
  changed         | "that booking has been extended since its move began, so send MOVE again"
  room            | "that booking's machine has no room for all of the extra time"
  quota           | "you have as many bookings as one researcher may"
  full            | "the server has as many bookings as it can keep"
  down            | "that may or may not have been saved, so check BOOKINGS before you try again"
  busy            | "try again later"
}
