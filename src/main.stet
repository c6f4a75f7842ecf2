// hand-over FOLDER --self URL
// hand-over FOLDER --id ID --peer URL
//
// Copies a leaving peer's files to the peers that they belong on, and says whether leaving is safe.
import cli
import client
import io
import semaphore { Semaphore }
import settings
import system
import tasks
import web { Http }
import ./contact { Address }
import ./destination
import ./directory { Known }
import ./handover
import ./http_network { HttpNetwork }
import ./id { Id }
import ./inventory
import ./leavers { NamedLeavers }
import ./limits { ByteCount, Limits, Rate }
import ./line { Line, WaitingFiles }
import ./meter { Ledger, Meter }
import ./naming { Machine, Refusal }
import ./network { Network }
import ./offer
import ./placement { Placement }
import ./policy { Count, Policy }
import ./progress { Progress }
import ./questions
import ./rationing { Calls, Rationed }
import ./record
import ./report
import ./search
import ./tally { Tally }
import ./throttle { RateQueue, Throttle }

// Holders are only counted where that's proved to take the peer's own answer.
claim never uses Tally.count except [Placement.offer_in_turn, Placement.count_existing_copies]

// Nor does anyone become alive, except on an answer from its address that gave its identifier.
claim never uses Known.note_answer except [questions.ask_nearest, questions.ask_holds]

// Files are only sent where that's proved to leave out the leavers.
claim never uses Network.store except [offer.offer]
claim never uses offer.offer except [Placement.offer_in_turn]

// Uploads are only made where that's proved to charge them, against the limits that were given.
claim never uses web.upload except [HttpNetwork.send_file]
claim before Ledger.new(limits) { are_as_asked(limits) }

claim before RateQueue.new(rate) {
  any cli.read<Options>(_, _, _, _, _) returned options { rate == options.rate }
}

spec fn are_as_asked(limits: Limits) -> Bool {
  any cli.read<Options>(_, _, _, _, _) returned options {
    limits.max_upload == options.max_upload
      and limits.rate == options.rate
      and limits.stop_after == options.stop_after
  }
}

// Files are only ever read, apart from one all-or-nothing save of the file that --record names.
claim never uses files except [files.read, io.save]
claim never uses io.save except [destination.save]

claim before destination.save(file, folder, _) {
  any cli.read<Options>(_, _, _, _, _) returned options {
    options.record is some(named) and file == named.path() and folder == options.folder.path()
  }
}

// That file is checked before any upload.
claim before handover.hand_over(_, _, _) {
  any cli.read<Options>(_, _, _, _, _) returned options {
    if options.record is some(named) {
      destination.check(named.path(), options.folder.path()) returned _
    }
  }
}

// It's only saved once the report has been written out, or that has failed.
claim before io.save(_, _, _) {
  any report.write_up(_, _, _) returned text { io.write_stdout(text.bytes) called }
}

// Nothing is uploaded, and there's no verdict, until each machine that's named has said who it is.
claim never uses Network.store except [handover.hand_over]
claim before handover.hand_over(_, _, policy) { has_met_leavers(policy.named_leavers) }
claim before report.is_safe_to_leave(_, _, policy) { has_met_leavers(policy.named_leavers) }

spec fn has_met_leavers(named: NamedLeavers) -> Bool {
  naming.have_answered(named.machines) and any cli.read<Options>(_, _, _, _, _) returned options {
    every url in options.own {
      any leaver in named.machines {
        Address.parse(url.text()) == leaver.address and leaver.id == named.own_id
      }
    }
      and every url in options.also_leaving {
        any leaver in named.machines { Address.parse(url.text()) == leaver.address }
      }
  }
}

// The work and the verdict go by what the user asked for.
claim before handover.hand_over(_, _, policy) { is_as_asked(policy) }
claim before report.is_safe_to_leave(_, _, policy) { is_as_asked(policy) }
claim before search.look_up(_, _, policy) { is_as_asked(policy) }

spec fn is_as_asked(policy: Policy) -> Bool {
  any cli.read<Options>(_, _, _, _, _) returned options {
    (options.id is none or options.id == policy.named_leavers.own_id)
      and policy.copies == options.copies
      and policy.parallel == options.parallel
      and policy.jobs == options.jobs
      and policy.max_peers == options.max_peers
  } and are_as_asked(policy.limits)
}

// Copies the files in FOLDER to their nearest peers, and says whether leaving is safe.
data Options {
  folder: cli.File,
  own: List<cli.Setting>,  // the address of your running peer, such as http://127.0.0.1:7000
  also_leaving: List<cli.Setting>,  // the address of another machine that is about to go
  id: Id?,  // your peer's identifier, in 64 hexadecimal digits, if it has stopped
  peer: List<cli.Setting>,  // a peer to start from, which is needed without --self
  allow: cli.Setting?,  // private hosts that referrals may lead to, with commas between them
  copies: Count = 3,  // how many other peers must confirm each file
  parallel: Count = 3,  // how many peers a lookup asks at a time
  jobs: Count = 8,  // how many files are worked on at a time
  timeout: Timeout = 5s,  // how long to wait for an answer
  max_peers: Count = 1000,  // the most peers that one lookup asks
  max_upload: ByteCount?,  // the most bytes to send, such as 500MB, or 0 to only check
  rate: Rate?,  // the most bytes to send each second, such as 100kB
  stop_after: Timeout?,  // how long after the start the uploads stop, though the checks go on
  // a file outside FOLDER, in which to save each file's key and its holders' URLs
  record: cli.File?,
}
  where not own.is_empty() or id is not none, "--id is needed without --self",
    not own.is_empty() or not peer.is_empty(), "--peer is required without --self"

Options is cli.Cli {
  folder as "FOLDER",
  own as "--self URL",
  also_leaving as "--also-leaving URL",
  id as "--id ID",
  peer as "--peer URL",
  allow as "--allow HOSTS",
  max_upload as "--max-upload SIZE",
  rate as "--rate SIZE",
  stop_after as "--stop-after TIME",
  record as "--record FILE"
}

fn Options.limits(self) -> Limits {
  Limits { max_upload: @max_upload, rate: @rate, stop_after: @stop_after }
}

type Timeout = Duration where it > 0s, "must be more than zero"

type Failure =
  | bad_option(LogLine)
  | too_few_open_files
  | refused(Refusal)
  | unreadable_folder(io.Error)
  | lost_output  // Standard error has been told what was lost.

// Reads an option's URLs, and allows calls to them.
fn read_machines(option: Literal, urls: [cli.Setting], edit allowed: List<Url>) -> List<Machine> {
  claim if succeeds {
    every url in urls {
      any machine in result { Address.parse(url.text()) == machine.address }
    }
  }

  var machines = List<Machine>()
  for typed in urls {
    (some(url), some(address)) = (settings.parse_url(typed.setting()), Address.parse(typed.text()))
      else fail Failure.bad_option("{option} must be like http://HOST:PORT")
    machines.push(Machine { words: "{option} {typed.text()}", address })
    allowed.push(url)
  }

  machines
}

// Returns whether leaving is safe.
fn run(options: Options) -> Bool {
  var allowed = List<Url>()
  own = read_machines("--self", options.own, edit allowed)
  others = read_machines("--also-leaving", options.also_leaving, edit allowed)
  seeds = read_machines("--peer", options.peer, edit allowed).map(peer => peer.address)
  if options.allow is some(hosts) {
    allowed += settings.parse_hosts(hosts.setting())
      else fail Failure.bad_option("--allow must be like HOST,HOST:PORT")
  }

  folder = options.folder.path()
  record_file = options.record?.path()
  if record_file is some(file) {
    destination.check(file, folder) catch problem { fail Failure.bad_option("--record {problem}") }
  }

  max_calls = rationing.calls_that_fit() else fail Failure.too_few_open_files

  // The report tells of silent peers, so the client needn't log each one.
  with Http = client.new_pool(quiet: true),
      Calls = Semaphore.new(max_calls),
      Meter = Ledger.new(options.limits()),
      Throttle = RateQueue.new(options.rate),
      Line = WaitingFiles.new() {
    with Network = HttpNetwork { allowed, timeout: options.timeout } {
      with Network = Rationed {} {
        tasks.cancel_when(
          () => retire(folder, record_file, seeds, settle_policy(options, own, others)),
          () => progress.keep_telling(),
        )
      }
    }
  }
}

fn settle_policy(options: Options, own: [Machine], others: [Machine]) -> Policy {
  Progress.begin(:greeting)
  named_leavers = naming.identify(options.id, own, others) catch refusal {
    fail Failure.refused(refusal)
  }

  Policy {
    named_leavers,
    copies: options.copies,
    parallel: options.parallel,
    jobs: options.jobs,
    max_peers: options.max_peers,
    limits: options.limits(),
  }
}

fn retire(folder: Path, record_file: Path?, seeds: [Address], policy: Policy) -> Bool {
  // The folder is looked at again once the files are handed over, and the verdict goes by that.
  claim before inventory.mark_changes(checked, _) {
    checked == folder and handover.hand_over returned _
  }

  claim before report.is_safe_to_leave(_, _, _) { inventory.mark_changes returned _ }

  // What's saved is the record of just the findings that the report tells of.
  claim before record.write_up(listed, placed, given) {
    report.write_up(listed, placed, given) returned _
  }

  claim before destination.save(_, _, text) { record.write_up returned text }

  Progress.begin(:reading)
  var stock = inventory.take_stock(folder) catch e { fail Failure.unreadable_folder(e) }
  outcome = handover.hand_over(inventory.parcels_in(stock), seeds, policy)
  inventory.mark_changes(folder, edit stock) catch e { fail Failure.unreadable_folder(e) }

  // The record comes second, so that a run that's stopped before its report leaves the old one.
  has_printed = print_report(report.write_up(stock, outcome, policy))
  has_lost_record = record_file is some(file)
    and not save_record(file, folder, record.write_up(stock, outcome, policy))

  // A peer that has stopped looks just like a mistyped identifier, so this can only be a warning.
  if has_printed and not outcome.placements.is_empty() and not outcome.has_met_own_id {
    Log.line("No peer answered as --id. If yours is still running, use --self.")
  }

  if not has_printed or has_lost_record { fail Failure.lost_output }
  report.is_safe_to_leave(stock, outcome, policy)
}

// Returns whether it was printed.
fn print_report(text: Str) -> Bool {
  io.write_stdout(text) catch e {
    Log.line("hand-over: the report was lost: {e}")
    return false
  }

  true
}

// Returns whether it was saved.
fn save_record(file: Path, folder: Path, text: Str) -> Bool {
  destination.save(file, folder, text) catch problem {
    Log.line("hand-over: the record was lost: --record {problem}")
    return false
  }

  true
}

fn main() -> u8 {
  claim if result == 0 {
    report.is_safe_to_leave returned true or cli.read<Options> failed _
  }

  // A record that was asked for and isn't saved never goes unnoticed, and a refused run saves none.
  claim if result <= 1 {
    io.save returned _
      or not any cli.read<Options>(_, _, _, _, _) returned options { options.record is not none }
  }

  claim if result == 2 { io.save never called }

  options = cli.read<Options>("hand-over") catch e { return cli.report(e) }
  is_safe = run(options) catch failure {
    return match failure {
      :bad_option(message) => cli.report(cli.invalid("hand-over", message))
      :too_few_open_files => io.report(2, "hand-over: too few files may be open. Raise ulimit -n.")
      :refused(refusal) => io.report(2, "hand-over: {system.unquoted_line(refusal.explain())}")
      :unreadable_folder(e) => io.report(2, "hand-over: {e}")
      :lost_output => 3
    }
  }

  if is_safe { 0 } else { 1 }
}
