// Lets a signal stop a preview, since a large tree takes a while.
import error
import tasks

pub fn fail_if_canceled() {
  if not tasks.yield_now() { fail error.other("the preview was interrupted") }
}
