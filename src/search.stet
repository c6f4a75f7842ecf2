// Runs a lookup against the network, a few questions at a time.
import tasks
import ./directory { Known }
import ./id { Id }
import ./lookup { Lookup }
import ./policy { Policy }
import ./questions

shared port Current = Lookup { next, hear, snapshot }

// Looks for the `width` peers nearest to `key`. It starts from everyone that the run has heard of,
// so a file near an earlier one is already close to its peers.
pub fn look_up(key: Id, width: Size, policy: Policy) -> Lookup {
  claim before Lookup.new(sought, leavers, _, max_questions, _) {
    sought == key and leavers == policy.leavers and max_questions == policy.max_peers
  }

  heard = tasks.Notify.new()
  with Current = Lookup.new(key, policy.leavers, width, policy.max_peers, Known.contacts()) {
    // Each asker goes on as soon as its own question ends, so a silent peer holds up only one.
    tasks.each_index(min(policy.parallel, width), _ => keep_asking(key, width, heard))
    Current.snapshot()
  }
}

fn keep_asking(key: Id, width: Size, heard: tasks.Notify) {
  // Only the address that the lookup picked is asked, and the lookup hears just what it answered.
  claim before questions.ask_nearest(address, _, _) { last Current.next() returned :ask(address) }
  claim before Current.hear(address, answer) {
    last questions.ask_nearest(address, key, width) returned answer
  }

  loop {
    match Current.next() {
      :ask(address) => {
        Current.hear(address, questions.ask_nearest(address, key, width))
        heard.wake_all()
      }
      :wait => if heard.wait() is not :woke { return }
      :stop => return
    }
  }
}
