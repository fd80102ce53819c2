// Keeps a Watcher running, on events from inotify, on signals and on a timer.
import file_watch { TreeWatch }
import sockets { SignalQueue }
import system
import tasks
import unix
import ./plant { Plant }
import ./requests
import ./watcher { Watcher }

// How soon we go back to a file that was still open, or couldn't be read, and look for a decision.
const retry_interval = 1s

type EventLoop {
  site: Plant,
  state: Watcher,
  sweep_interval: Duration,
  next_sweep: MonotonicTime,
  events: TreeWatch? = none,
  has_warned: Bool = false,  // that there are no events
}

// Runs until a signal other than SIGHUP arrives. Signals are only read between batches, so stopping
// never cuts one short.
pub fn run(site: Plant, sweep_interval: Duration, signals: SignalQueue) {
  state = Watcher.open(site)
  var running = EventLoop { site, state, sweep_interval, next_sweep: Clock.monotonic() }
  while not tasks.is_canceled() {
    if Clock.monotonic() >= running.next_sweep { running.sweep() }
    (changes, signal) = tasks.race(() => running.next_changes(), () => signals.next(retry_interval))
    running.handle(changes)
    match signal {
      none => {}
      some(:hup) => running.state.reload_rules()
      some(_) => return
    }

    requests.serve(site, edit running.state)
  }
}

// inotify says nothing of another machine's writes to a network disk, or of a new mount, so we also
// look for ourselves. The watch starts first, so that no file can arrive unseen between the two.
fn EventLoop.sweep(edit self) {
  @events = @start_watch()
  @state.sweep()
  @next_sweep = Clock.monotonic() + @sweep_interval
}

fn EventLoop.start_watch(edit self) -> TreeWatch? {
  started = file_watch.watch_tree(@site.inbox(), []) catch e {
    if not @has_warned {
      Log.line("can't watch the inbox, so only sweeps will find files: {e}")
    }

    @has_warned = true
    return none
  }

  @has_warned = false
  started
}

// Waits for changes, and returns none of them if it's canceled.
fn EventLoop.next_changes(edit self) -> List<unix.Change> {
  edit events = @events else {
    _ = tasks.sleep(forever)
    return []
  }

  (events.next() else []) catch e {
    Log.line("the watch on the inbox has failed, and the next sweep will restart it: {e}")
    @events = none
    []
  }
}

fn EventLoop.handle(edit self, changes: [unix.Change]) {
  var names = Set<Text>()
  for change in changes {
    match change.kind {
      :closed_after_write | :moved_here | :moved_away | :removed | :unreadable => {
        names.add(system.decode_file_name(change.name))
      }
      :events_lost | :watch_ended => @next_sweep = Clock.monotonic()
      :created | :written | :metadata_changed => {}  // The file may not be complete yet.
    }
  }

  @state.read_changed(names)
}
