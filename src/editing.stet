// Enters and edits a draft. Each function returns its reply along with the new handle, so that no
// other connection's edit can come between the two.
import ./design { Edit }
import ./drafts { Handle }
import ./name { Look }
import ./reply
import ./state { State }

pub fn enter(edit state: State, look: Look) -> (Handle, Text) {
  // **Unapproved edits.** The reply says `resumed` just if the draft that's entered has any.
  claim if succeeds {
    result.0.look == look
      and drafts.seen(state, result.0) is some(design)
      and if drafts.is_unapproved(state, look, design) {
        result.1 == "OK drafting {look.text()} resumed\n"
      } else {
        result.1 == "OK drafting {look.text()}\n"
      }
  }

  handle = drafts.enter(edit state, look)
  warning = if drafts.has_changes(state, handle) { " resumed" } else { "" }
  (handle, reply.ok("drafting {look.text()}{warning}"))
}

pub fn apply(edit state: State, handle: Handle, change: Edit) -> (Handle, Text) {
  // **Copies.** The reply ends in `differs` just if a COPY has left any color different.
  claim if succeeds {
    drafts.seen(state, result.0) is some(design)
      and if change is :copy_lighting(from, to)
          and not state.book.outfit(handle.look, design).looks_the_same_in(from, to) {
            result.1 == "OK differs\n" or result.1 == "OK exception differs\n"
          } else {
            result.1 == "OK\n" or result.1 == "OK exception\n"
          }
  }

  edited = drafts.apply(edit state, handle, change)
  is_exception = change.is_exception_to(state.book.shared_with(handle.look))
  differs = change is :copy_lighting(from, to)
    and not drafts.outfit_of(state, edited).has_same_colors(from, to)
  (edited, reply.ok(warnings(is_exception, differs)))
}

table warnings(is_exception: Bool, differs: Bool) -> Str {
  false | false => ""
  true  | false => "exception"
  false | true  => "differs"
  true  | true  => "exception differs"
}
