// Answers the requests of someone who has signed in. A write gets its reply only once it's safely
// on disk, and a read sees only what's on disk.
import error
import server/rules
import server/saved_state
import ./approval
import ./book { Book }
import ./drafts
import ./editing
import ./listings
import ./mode
import ./obstacles
import ./progress
import ./protocol { DesignRequest, DraftRequest, Question, Request, Verb }
import ./questions
import ./rejection { Rejection }
import ./reply
import ./selection { Selection }
import ./shot { Shot }
import ./shots
import ./staff { Role }
import ./state { database, ShotId, State }

pub type Session {
  pub readonly role: Role,
  selection: Selection = Selection(),
  draft: drafts.Handle? = none,  // This is set in drafting mode.
  pub readonly has_quit: Bool = false,
}

pub fn Session.new(role: Role) -> Session { Session { role } }

pub fn Session.respond(edit self, line: [u8]) -> Text {
  claim if succeeds { answers_any_lookup(result, old @selection) }
  claim if succeeds { passes_on_reply(result, @draft) }

  // **Selections,** as selection.stet says.
  claim if succeeds { @selection.follows_request(old @selection) }
  claim @selection.follows_words(old @selection, succeeds)
  claim @selection.has_no_other_choice()

  // **Mistyped commands** and **refused edits,** as mode.stet says.
  claim if protocol.split failed _ {
    fails and @selection == old @selection and mode.follows_unknown(@draft, old @draft, line)
  }

  claim if has_needless_words(@role) { fails Rejection { code: :usage, .. } }
  claim if fails Rejection(rejection) { mode.follows_refusal(@draft, old @draft, rejection.code) }
  claim mode.follows_verb(@draft, old @draft, @role, succeeds)

  // Outside drafting mode, no draft is edited, approved or discarded.
  claim before drafts.apply { old @draft is not none }
  claim before drafts.approve { old @draft is not none }
  claim before drafts.discard { old @draft is not none }

  // **Roles.** A painter's request reaches the store only by these three ways, which privacy.stet
  // and progress.stet cover.
  claim @role == old @role
  claim before Session.run_designing { old @role is :designer }
  claim never uses saved_state.Store except [
    Session.run_designing,
    Session.ask,
    open_shot,
    finish_shot,
  ]

  (verb, arguments) = protocol.split(line) catch rejection {
    fail mode.refuse(
      edit @draft,
      if protocol.has_words(line) { :unknown } else { :blank },
      rejection,
    )
  }

  if not verb.is_allowed(@role) { fail Rejection(:denied, "only a color designer may do that") }
  @selection.forget_choice(verb, arguments)
  request = protocol.parse(verb, arguments) catch rejection {
    fail mode.refuse(edit @draft, :other, rejection)
  }

  @run(request) catch e {
    match e {
      Rejection(rejection) => fail mode.refuse(edit @draft, mode.kind_of(request), rejection)
      error.Error(failure) => {
        @draft = none  // Nobody knows what was saved, so the session can't go on from here.
        fail failure
      }
    }
  }
}

// **Lookups.** The reply is from the saved palette of the shot and character that are selected.
spec fn answers_any_lookup(response: Text, selection: Selection) -> Bool {
  any protocol.parse returned request {
    if request is :ask(:look_up(lookup)) {
      any saved_state.Database<State>.state returned state {
        questions.is_from_shot(response, selection, state, lookup)
      }
    }
  }
}

// **Finished shots,** **unapproved edits** and **copies.** These replies are passed on as they were
// made.
spec fn passes_on_reply(response: Text, draft: drafts.Handle?) -> Bool {
  any protocol.parse returned request {
    match request {
      :finish => any progress.finish returned text { text == response }
      :designing(:in_draft(:approve | :impact)) => any approval.approve returned text {
        text == response
      }
      :designing(:enter_draft(look)) => any editing.enter returned entered {
        entered.0.look == look and entered.0 == draft and entered.1 == response
      }
      :designing(:in_draft(:change(_))) => any editing.apply returned edited {
        edited.1 == response
      }
      else => true
    }
  }
}

// Whether the line has words after one of the role's commands that takes none, as when SHOTS is
// typed for SHOT.
spec fn has_needless_words(role: Role) -> Bool {
  any protocol.split returned words {
    (verb, arguments) = words
    (role is :designer or verb.role is :painter)
      and verb.arguments.is_empty()
      and not arguments.is_empty()
  }
}

fn Session.run(edit self, request: Request) -> Text {
  // It's the selected shot that opens or finishes.
  claim before progress.open(_, id) { (old @selection).is_on(id) }
  claim before progress.finish(_, id) { (old @selection).is_on(id) }

  match request {
    :help => reply.list(Verb.all.filter(verb => verb.is_allowed(@role)).map(verb => verb.usage()))
    :quit => {
      @has_quit = true
      reply.ok()
    }
    :ask(question) => @ask(question)
    :open => open_shot(@selection.shot_id())
    :finish => finish_shot(@selection.shot_id())
    :designing(design_request) => @run_designing(design_request)
  }
}

fn Session.ask(edit self, question: Question) -> Text {
  claim never uses saved_state.Store except [saved_state.Database.state]
  claim if succeeds {
    any questions.answer returned text { text == result }
  }

  questions.answer(edit @selection, database.state(), question)
}

fn open_shot(id: ShotId) -> Text {
  claim if succeeds {
    any progress.open returned text { text == result }
  }

  save(state => progress.open(edit state, id))
}

fn finish_shot(id: ShotId) -> Text {
  claim if succeeds {
    any progress.finish returned text { text == result }
  }

  save(state => progress.finish(edit state, id))
}

fn Session.run_designing(edit self, request: DesignRequest) -> Text {
  // Only the commands that say so give up a reserved color, or a finished shot's palettes.
  claim before Book.unreserve(_, color) { request is :unreserve(asked) and asked == color }
  claim before Shot.retake { request is :retake(_) }

  // **Reopened shots.** Only REOPEN asks for a shot to be reopened, and it's the one that it names.
  claim before Shot.reopen { request is :reopen(_) }
  claim before shots.reopen(_, id) { request is :reopen(asked) and asked == id }
  claim if succeeds and request is :reopen(_) { shots.reopen returned _ }

  match request {
    :reserve(color, purpose) => confirm(state => state.book.reserve(color, purpose))
    :unreserve(color) => confirm(state => state.book.unreserve(color))
    :plan(id, plan) => confirm(state => shots.plan(edit state, id, plan))
    :unplan(id) => confirm(state => shots.unplan(edit state, id))
    :reopen(id) => confirm(state => shots.reopen(edit state, id))
    :retake(id) => confirm(state => shots.retake(edit state, id))
    :list_drafts => reply.list(listings.draft_names(database.state()))
    :enter_draft(look) => {
      (handle, response) = save(state => editing.enter(edit state, look))
      @draft = handle
      response
    }
    :in_draft(draft_request) => @run_in_draft(draft_request)
  }
}

fn Session.run_in_draft(edit self, request: DraftRequest) -> Text {
  // An edit is the one that was asked for, and only APPROVE saves an approval.
  claim before drafts.apply(_, handle, change) {
    old @draft == handle and request == :change(change)
  }

  claim before drafts.approve(_, handle) { old @draft == handle and request is :approve | :impact }
  claim before saved_state.Database.change { request is :change(_) | :approve | :discard }
  claim if succeeds and request is :change(_) { drafts.apply returned _ }
  claim if succeeds and request is :change(_) | :approve { saved_state.Database.change returned _ }

  handle = @draft else fail Rejection(:mode, "send DRAFT character costume first")
  match request {
    :change(change) => {
      (edited, response) = save(state => editing.apply(edit state, handle, change))
      @draft = edited
      response
    }
    :preview(lighting) =>
      reply.list(listings.preview(drafts.outfit_of(database.state(), handle), lighting))
    :review => reply.list(listings.review(drafts.design_of(database.state(), handle)))
    :check => {
      state = database.state()
      reply.list(obstacles.list(state, handle.look, drafts.design_of(state, handle)))
    }
    :impact => {
      var trial = copy database.state().value

      // allow(lost-edit): the approval is only tried, on a copy.
      approval.approve(edit trial, handle, "trial")
    }
    :approve => {
      response = save(state => approval.approve(edit state, handle, "approved"))
      @draft = none
      response
    }
    :discard => {
      save(state => drafts.discard(edit state, handle))
      @draft = none
      reply.ok()
    }
    :leave => {
      @draft = none
      reply.ok()
    }
  }
}

// Makes a change, and waits until it's on disk. If this fails with a Rejection, nothing was saved.
fn save<T: Copy + Owned>(apply: pure fn(edit State) -> T fails Rejection uses nothing) -> T {
  database.change(rules.no_caller(), (state, _) => apply(edit state)) catch error.Error(failure) {
    Log.line("can't save a change: {failure}")
    if not failure.had_no_effect() { fail failure }
    fail Rejection(:unsaved, "the server can't save now, and nothing was changed")
  }
}

fn confirm(apply: pure fn(edit State) fails Rejection uses nothing) -> Text {
  save(apply)
  reply.ok()
}
