// Gets a decision or a revocation to whichever process has the record. A command leaves its request
// in a folder in record/, and the watcher leaves the answer beside it. Neither has to outlast a
// power cut.
import bytes
import error
import io
import tasks
import uuid
import ./closeout { Request, DecisionRequest, RevokeRequest }
import ./plant { InUse, Plant }
import ./watcher { Answer, Watcher }

const poll_interval = 20ms

// How often we try the record again, in case it was a scan that had it, or the watcher has stopped.
const retry_interval = 1s

// The files of one request. The id keeps a late answer from being taken for the next command's.
data Slot { folder: Path, id: Text }

fn Slot.request(self) -> Path { "{@folder}/{@id}.request" }
fn Slot.answer(self) -> Path { "{@folder}/{@id}.answer" }

// The command holds this for as long as it waits, and the kernel lets go of it if it's killed.
fn Slot.lock(self) -> Path { "{@folder}/{@id}.lock" }

// Each kind is written with no wrapper, so that a watcher from before `revoke` can still decide.
fn encode_request(request: Request) -> List<u8> {
  match request {
    :decide(asked) => bytes.encode(asked)
    :revoke(asked) => bytes.encode(asked)
  }
}

fn decode_request(saved: [u8]) -> Request? {
  if bytes.try_decode<DecisionRequest>(saved) is some(asked) { return :decide(asked) }
  :revoke(try bytes.try_decode<RevokeRequest>(saved))
}

pub fn submit(site: Plant, request: Request) -> Answer {
  action: LogLine = if request is :revoke(_) {
    "revoke a decision"
  } else {
    "accept or scrap parts"
  }

  site.check_record_is_ours(action)
  _turn = site.take_turn_to_submit()
  var state = resume_if_free(site) else return hand_over(site, request)
  state.answer(request)
}

fn resume_if_free(site: Plant) -> Watcher? {
  Watcher.resume(site) catch InUse(_) { return none }
}

fn hand_over(site: Plant, request: Request) -> Answer {
  slot = Slot { folder: site.requests(), id: "{uuid.v4(Random.bytes(16))}" }
  io.make_private_folders(slot.folder, durable: false)
  _waiting = io.lock(slot.lock())
  io.save(slot.request(), encode_request(request), durable: false)
  answer = wait_for_answer(site, slot, request)

  // This also removes what any killed command has left. The answer stands even if it fails.
  io.remove_tree(slot.folder, durable: false) catch e { Log.line("warning: {e}") }
  answer
}

fn wait_for_answer(site: Plant, slot: Slot, request: Request) -> Answer {
  loop {
    next_try = Clock.monotonic() + retry_interval
    while Clock.monotonic() < next_try {
      _ = tasks.sleep(poll_interval)
      if slot.read_answer() is some(answer) { return answer }
    }

    var state = resume_if_free(site) else continue
    if io.exists(slot.request()) { return state.answer(request) }
    change = if request is :revoke(_) { "revocation" } else { "decision" }
    return slot.read_answer() else fail error.other(
      "the watcher stopped before it answered, so run check to see whether the {change} is on record"
    )
  }
}

fn Slot.read_answer(self) -> Answer? {
  saved = io.read(@answer()) catch io.Error { reason: :missing, .. } { return none }
  bytes.try_decode<Answer>(saved) else fail error.other("the watcher's answer can't be understood")
}

// Answers the command that's waiting, if there is one.
pub fn serve(site: Plant, edit state: Watcher) {
  names = io.list_names(site.requests()) catch io.Error { reason: :missing, .. } { return }
  for name in names {
    slot = Slot { folder: site.requests(), id: name.strip_suffix(".request") else continue }
    saved = (slot.take_request() catch io.Error { reason: :missing, .. } { none }) else continue
    answer: Answer = match decode_request(saved) {
      some(request) => state.answer(request)
      none => :refused("the watcher can't understand the request")
    }

    io.save(
      slot.answer(),
      bytes.encode(answer),
      durable: false,
    ) catch io.Error { reason: :missing, .. } {}
  }
}

// Returns none if nobody is waiting any more. A request is removed before it's carried out, so that
// it can't be carried out twice.
fn Slot.take_request(self) -> List<u8>? {
  saved = io.read(@request())
  io.remove(@request(), durable: false)
  _free = io.lock(@lock(), 0s) catch io.Error { reason: :busy, .. } { return saved }
  none
}
