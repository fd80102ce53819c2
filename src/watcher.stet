// Takes measurements from the inbox to the record, and from there to the notices. Any failure to
// save ends the program, and the next start carries on from the record.
import bytes { Bytes }
import io
import system
import zone { Zone }
import server/wal
import ./closeout { Request }
import ./inbox { Inbox }
import ./ledger { Arrival, Batch, Entry, Ledger }
import ./plant { Plant }
import ./rules { Rules }
import ./wording

pub type Watcher {
  site: Plant,
  local: Zone,
  rules: Rules,
  ledger: Ledger,
  record: wal.BlockingLog,
  inbox: Inbox,
  reported: List<Text>? = none,  // the problems as we last saved them
}

// Carries on from the record, and judges the next files by rules.json.
pub fn Watcher.open(site: Plant) -> Watcher {
  // The holds are right for the readings, whichever version wrote the record.
  claim if succeeds { result.ledger.has_judged_all() }

  current = site.read_rules()
  _turn = site.take_turn_to_start()
  var watcher = Watcher.resume(site)
  watcher.rules = current
  watcher
}

// Loads the record, and writes out any notices that an earlier run didn't get to.
pub fn Watcher.resume(site: Plant) -> Watcher {
  claim if succeeds { result.ledger.has_judged_all() }

  local = zone.local(system.time_zone())
  var known = Ledger.new()
  record = site.open_record(edit known)
  missed = known.judge_all(Clock.now())
  var watcher = Watcher {
    site,
    local,
    rules: known.rules,
    ledger: known,
    record,
    inbox: Inbox.new(site.inbox()),
  }

  if missed is some(batch) { watcher.save_and_publish(batch) } else { watcher.publish() }
  io.make_folders(site.notices())
  watcher
}

pub fn Watcher.sweep(edit self) {
  arrivals = @inbox.sweep(@rules)
  @take_in(arrivals)
  @restore_status()
}

// Reads these files, and those that couldn't be read before.
pub fn Watcher.read_changed(edit self, take names: Set<Text>) {
  names.extend(@inbox.unread())
  if names.is_empty() { return }
  arrivals = @inbox.read_again(names.keys(), @rules)
  @take_in(arrivals)
}

pub fn Watcher.reload_rules(edit self) {
  @rules = @site.read_rules() catch e {
    Log.line("keeping the old rules: {e}")
    return
  }

  Log.line("reloaded the rules")
  @inbox = Inbox.new(@site.inbox())  // Which files are problems depends on the rules.
  @sweep()
}

pub type Answer = carried_out(notice: Text) | refused(reason: Text)

// The command and the watcher may be different builds, so the case is sent under its first name.
pub Answer is Bytes { carried_out as "decided" }

// Only answers with a notice once it's on record and in notices/.
pub fn Watcher.answer(edit self, request: Request) -> Answer {
  batch = @carry_out(request) catch refusal { return :refused(refusal.reason) }
  issued = @ledger.unpublished.last() else panic("a request that's carried out has a notice")
  @save_and_publish(batch)
  :carried_out(wording.notice_text(issued, @local))
}

fn Watcher.carry_out(edit self, request: Request) -> Batch {
  match request {
    :decide(asked) => match asked.choice {
      :accept => {
        (surveyed, on_file) = (inbox.survey(@site.inbox()), @site.survey_rules())
        closeout.accept(edit @ledger, asked, surveyed, on_file, Clock.now())
      }
      :scrap => closeout.scrap(edit @ledger, asked, Clock.now())
    }
    :revoke(asked) => closeout.revoke(edit @ledger, asked, Clock.now())
  }
}

pub fn Watcher.inbox_needs_attention(self) -> Bool { not @inbox.problem_lines().is_empty() }

fn Watcher.take_in(edit self, arrivals: [Arrival]) {
  if @ledger.take_in(@rules, arrivals, Clock.now()) is some(batch) { @save_and_publish(batch) }
  @report_problems()
}

fn Watcher.save_and_publish(edit self, batch: Batch) {
  @record.append(bytes.encode(Entry.batch(batch)))
  @publish()  // This has to come second, or a crash could leave a notice that we know nothing of.
}

// After a crash, a notice may be written again, with the same name and text.
fn Watcher.publish(edit self) {
  claim if (old self).ledger.has_judged_all() { @ledger.has_judged_all() }

  if @ledger.unpublished.is_empty() { return }

  // A notice may be taken away as soon as it's there.
  @site.sent_notices().save_note(@ledger.notice_count)
  io.make_folders(@site.notices())
  for issued in @ledger.unpublished {
    name = wording.notice_file_name(issued)
    io.save("{@site.notices()}/{name}", wording.notice_text(issued, @local))
    Log.line(system.unquoted_line(wording.headline(issued.notice)))
  }

  @record.append(bytes.encode(Entry.published))
  @ledger.apply(:published)
}

fn Watcher.report_problems(edit self) {
  lines = @inbox.problem_lines()
  if @reported == lines { return }
  logged = Set.of(@reported else [])
  for line in lines {
    if not logged.has(line) { Log.line(system.unquoted_line(line)) }
  }

  @site.save_problems(lines)
  @reported = lines
}

// Other commands rely on the files in status/, so we put back any that someone has deleted.
fn Watcher.restore_status(self) {
  @site.sent_notices().restore_note(@ledger.notice_count)
  if not @site.has_problems_file() and @inbox_needs_attention() {
    @site.save_problems(@inbox.problem_lines())
  }
}
