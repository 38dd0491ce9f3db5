// The ways in which a library, or its helper, can fail a script.
pub module

import ../model/locks { Client }

pub table Fault     | description: Str {
  conflicting_grant | "the lock was granted while another client held a conflicting one"
  false_refusal     | "the lock was refused, though nobody held a conflicting one"
  wrong_blocker     | "the process that was named isn't another client with a conflicting lock"
  missed_blocker    | "no blocker was named, though another client held a conflicting lock"
  early_timeout     | "the request timed out before its wait was over"
  missed_wakeup     | "the request timed out, though its lock had been free for half of its wait"
  late_grant        | "the lock was only granted as its wait ran out, though it had been free for half of its wait"
  false_deadlock    | "a deadlock was reported, but the request wasn't in a cycle of waiters"
  no_order          | "no order of the racing steps explains their replies"
  no_reply          | "no reply came in time"
  bad_reply         | "the reply doesn't answer the request"
  unasked_reply     | "the helper replied when no request was open"
  helper_died       | "the helper ended before its input did, or didn't end cleanly"
}

// Whether the fault lies in who the model says holds what, so that it may be none if a helper has
// died, and its locks have gone.
pub table rests_on_the_model(fault: Fault) -> Bool {
  :conflicting_grant or :false_refusal or :missed_wakeup    => true
  :wrong_blocker or :missed_blocker or :no_order            => true
  :early_timeout or :late_grant or :false_deadlock          => false
  :no_reply or :bad_reply or :unasked_reply or :helper_died => false
}

// `step` is the position in the script of the client's open request, if it had one. A race with no
// order is put down to its first step.
pub data Violation { fault: Fault, client: Client, step: Size? }
