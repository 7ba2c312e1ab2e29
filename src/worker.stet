// Takes a manual's pictures, with several sessions that each move from one recipe to the next.
import tasks
import ./browser { Browser }
import ./findings { BrokenStep, FailedUndo, Findings, Suspect }
import ./manual { Action, Manual, Picture, Undos }
import ./route
import ./session { Patience, Session, Trouble }
import ./shares { Shares }
import ./tree { Tree }

// A step is broken once it has failed this often on the way to one picture. The next try is on
// the spot, unless the session is lost or has undone something.
const max_tries = 3

shared port Found = Findings {
  add_image,
  add_suspect,
  has_suspect,
  add_broken,
  add_failed_undo,
  has_failed_undo,
  is_blocked,
  snapshot,
}

shared port Work = Shares { next }

pub type SessionCount = Int where it >= 1

// An ordinary run has only one round. One that checks its undos has a first, and then a second for
// the pictures that were taken after an undo.
type Round = only | first | second

pub fn retake_all(
  book: Manual,
  sessions: SessionCount,
  patience: Patience,
  check_undos: Bool = false,
) -> Findings {
  claim before retake(_, _, undos, round) {
    if round is :second { undos.is_empty() } else { identical(undos, book.undos) }
  }

  // A run that checks its undos gets all that `retake` claims of a first or a second round.
  claim before retake(_, _, _, round) { (round is :only) == not check_undos }

  tour = Tree.merge(book.pictures).tour(book.undos)

  // Both rounds use the same sessions. A new one in a used seat would repeat its generations, and
  // the browser would ignore its reset.
  var team = List.filled_by(min(sessions, tour.size), seat => Session.new(seat, patience))
  with Found = Findings.new() {
    take_round(edit team, tour, book.undos, if check_undos { :first } else { :only })
    if check_undos {
      take_round(edit team, tour.filter(picture => Found.has_suspect(picture)), Map(), :second)
    }

    Found.snapshot()
  }
}

fn take_round(edit team: [Session], tour: [Picture], undos: Undos, round: Round) {
  proved require if round is :second { undos.is_empty() }

  if tour.is_empty() { return }

  seats = min(team.size, tour.size)
  with Work = Shares.new(tour, seats) {
    tasks.each(edit team[..seats], (seat, session) => {
      while Work.next(seat) is some(position) { retake(edit session, tour[position], undos, round) }
    })
  }
}

// Takes the picture and files its image, unless it's beneath a broken step.
fn retake(edit session: Session, picture: Picture, undos: Undos, round: Round) {
  proved require if round is :second { undos.is_empty() }

  // An image is filed under the name of the picture whose recipe it was taken for.
  claim before Found.add_image(name, image) {
    name == picture.name and last Session.take_picture(recipe: picture.recipe) returned image
  }

  // When undos are checked, it only counts if its session has undone nothing since its reset.
  claim before Found.add_image(_, _) {
    round is :only or (last Session.take_picture(taker, _) returned _ and not taker.has_undone())
  }

  // Otherwise it's set aside, with all that its session has undone. No other image is.
  claim before Found.add_suspect(name, suspect) {
    round is :first
      and name == picture.name
      and last Session.take_picture(taker, picture.recipe) returned image
      and suspect.image == image
      and taker.has_undone()
      and identical(suspect.undone, taker.undone())
  }

  // A picture is only given up if it's beneath a broken step.
  claim Found.add_image called
    or (round is :first and Found.add_suspect called)
    or last Found.is_blocked(picture: picture) returned true

  // The route is the only way to an undo, and it goes by these undos.
  claim never uses Session.undo except [follow_route]
  claim before follow_route(_, _, given) { identical(given, undos) }

  // A second image has to come from a session that has undone nothing.
  if round is :second and session.has_undone() { session.abandon() }

  if not follow_route(edit session, picture, undos) { return }

  image = session.take_picture(picture.recipe)
  if round is :first and session.has_undone() {
    Found.add_suspect(picture.name, Suspect { image, undone: session.undone() })
  } else {
    Found.add_image(picture.name, image)
  }
}

// Brings the session to the picture's screen. Returns false if that's beneath a broken step.
fn follow_route(edit session: Session, picture: Picture, undos: Undos) -> Bool {
  claim if result { session.actions() == picture.recipe }
  claim if not result { last Found.is_blocked(picture: picture) returned true }
  claim if undos.is_empty() and not (old session).has_undone() { not session.has_undone() }

  // An action is only ever undone by the undo that the manual declares for it.
  claim before Session.undo(current, by) {
    current.actions() is some(done) and done.last() is some(latest) and undos.get(latest) == by
  }

  // No undo gets around the rule for reporting its failure.
  claim never uses Session.undo except [try_undo]

  // A step is only called broken once it has failed in a session that has undone nothing since its
  // reset, and a fresh account only once a sign-up has failed.
  claim before Found.add_broken(step) {
    if step.path.is_empty() {
      Session.reset failed _
    } else {
      try_step(path: step.path) returned :failed(_)
    }
  }

  // A try that worked never counts toward a broken step.
  claim before Failures.add(_, path, _) {
    path.is_empty() or (last try_step(path: path) returned outcome and outcome is not :worked)
  }

  var failures = Failures {}
  trusted = trusted_undos(session.actions() else [], undos)
  while not Found.is_blocked(picture) {
    invariant if undos.is_empty() and not (old session).has_undone() { not session.has_undone() }

    // Once anything has failed, the session has undone nothing and has nothing to undo.
    invariant failures.is_empty()
      or (not session.has_undone() and picture.recipe.starts_with(session.actions() else []))

    match route.next_move(session.actions(), session.has_undone(), picture.recipe, trusted) {
      :take_picture => return true
      :reset => session.reset() catch trouble { failures.add([], trouble) }
      :perform(index) => {
        path = picture.recipe[..index + 1]
        match try_step(edit session, path) {
          :worked => {}
          :failed(trouble) | :failed_after_undo(trouble) => failures.add(path, trouble)
        }
      }
      :undo(action, by) => try_undo(edit session, action, by)
    }
  }

  false
}

type Try = worked | failed(Trouble) | failed_after_undo(Trouble)

// Tries the last action of a path, in a session that has done the others.
fn try_step(edit session: Session, path: [Action]) -> Try {
  proved require session.actions() is some(done)
    and path.size == done.size + 1
    and path.starts_with(done)
  proved require if path[path.size - 1] is :back { not session.has_undone() }

  claim if result is :failed(_) {
    Session.perform(action: path[path.size - 1]) failed _ and not (old session).has_undone()
  }

  // A refusal leaves such a session where it was. Any other failure leaves a session lost.
  claim if Session.perform failed _ {
    if Browser.act returned :refused(_) and not (old session).has_undone() {
      identical(session, old session)
    } else {
      session.actions() is none
    }
  }

  // An action that works neither loses its session nor counts toward a broken step.
  claim if Session.perform never failed { session.actions() == path and result is :worked }

  has_undone = session.has_undone()
  session.perform(path[path.size - 1]) catch trouble {
    if not has_undone { return :failed(trouble) }

    // An undo may be to blame, so the other tries are from a fresh account.
    session.abandon()
    return :failed_after_undo(trouble)
  }

  :worked
}

// Undoes the session's latest action.
fn try_undo(edit session: Session, action: Action, by: Action) {
  proved require session.actions() is some(done) and done.last() == action

  // Every failure is reported, unless the undo may only have been led astray.
  claim (Found.add_failed_undo called)
    == (Session.undo failed _ and Session.undo never failed :led_astray)

  claim before Session.undo(current, sent) { identical(current, old session) and sent == by }
  claim before Found.add_failed_undo(undo) { undo.action == action and undo.by == by }

  session.undo(by) catch trouble {
    if trouble is not :led_astray { Found.add_failed_undo(FailedUndo { action, by, trouble }) }
  }
}

// Returns the declared undos of these actions, less any that has failed before.
fn trusted_undos(actions: [Action], declared: Undos) -> Undos {
  claim every action, by in result { declared.get(action) == by }
  claim every action, _ in result { Found.has_failed_undo(action: action) returned false }

  // No undo is left out unless it has failed.
  claim every action in actions {
    if declared.has(action) and not result.has(action) {
      Found.has_failed_undo(action: action) returned true
    }
  }

  var trusted: Undos = Map()
  for action in actions {
    if declared.get(action) is some(by) and not Found.has_failed_undo(action) {
      trusted[action] = by
    }
  }

  trusted
}

// How often each step has failed on the way to one picture. A sign-up's path is empty.
type Failures { by_path: Map<List<Action>, Int> = Map() }

spec fn Failures.is_empty(self) -> Bool { @by_path.is_empty() }

fn Failures.add(edit self, path: [Action], trouble: Trouble) {
  edit count = @by_path.get_or_insert(path, 0)
  count += 1
  if count == max_tries { Found.add_broken(BrokenStep { path, trouble }) }
}
