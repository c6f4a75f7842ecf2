// Runs a lookup against the network, a few questions at a time.
import tasks
import ./contact { Contact }
import ./directory { Known }
import ./id { Id }
import ./lookup { Lookup }
import ./policy { Policy }
import ./questions
import ./region { Region }
import ./region_cache { Regions }

// Kademlia's k. A lookup looks this wide even for a few copies, since one that followed only the
// nearest few peers would be misled by a single poor routing table.
const first_width = 20

shared port Current = Lookup { next, hear, snapshot }

pub type Ending = satisfied | nobody_left | cut_short

// Shows `is_enough` ever more of the living peers around `key`, nearest first, until it says so.
pub fn look_outward(key: Id, policy: Policy, is_enough: fn([Contact]) -> Bool) -> Ending {
  // A lookup that was cut short is neither used nor kept for other files.
  claim before Lookup.living(found) { found.is_complete() }
  claim before Region.settled_by(found) { found.is_complete() }

  // Most files are near one that has been looked up already, and need no lookup of their own.
  if is_enough(Regions.settled_near(key)) { return :satisfied }

  var width: Size = first_width
  loop {
    // An unfinished lookup may have found only far peers, where nobody would look for the file.
    found = look_up(key, width, policy)
    if not found.is_complete() { return :cut_short }
    Regions.add(Region.settled_by(found))
    if is_enough(found.living()) { return :satisfied }
    if found.edge() is none { return :nobody_left }

    // The nearest won't do, so look past them if we may.
    if width >= policy.max_peers { return :cut_short }
    width *= 2
  }
}

// Looks for the `width` peers nearest to `key`. It starts from everyone that the run has heard of,
// so a file near an earlier one is already close to its peers.
pub fn look_up(key: Id, width: Size, policy: Policy) -> Lookup {
  claim before Lookup.new(sought, named_leavers, _, max_questions, _) {
    sought == key and named_leavers == policy.named_leavers and max_questions == policy.max_peers
  }

  heard = tasks.Notify.new()
  with Current = Lookup.new(key, policy.named_leavers, width, policy.max_peers, Known.contacts()) {
    // Each asker goes on as soon as its own question ends, so a silent peer holds up only one.
    tasks.each_index(min(policy.parallel, width), _ => keep_asking(key, width, heard))
    Current.snapshot()
  }
}

fn keep_asking(key: Id, width: Size, heard: tasks.Notify) {
  // Only the address that the lookup picked is asked, and the lookup hears just what it answered.
  claim before questions.ask_nearest(address, _, _) { last Current.next() returned :ask(address) }
  claim before Current.hear(address, answer) {
    last questions.ask_nearest(address, key, width) returned answer
  }

  loop {
    match Current.next() {
      :ask(address) => {
        Current.hear(address, questions.ask_nearest(address, key, width))
        heard.wake_all()
      }
      :wait => if heard.wait() is not :woke { return }
      :stop => return
    }
  }
}
