// A spectator watches, dozes and perhaps leaves, and remembers what they were there for.
import ./tastes { Sight, Tastes }

// A nap lasts for this many looks, which is six seconds.
const nap_length = 30

pub type Spectator {
  // A seat is a villager's own bench, numbered in the guest list's order, whoever else has come.
  pub readonly seat: Int,
  pub readonly tastes: Tastes,
  pub readonly patience: Int,
  // These are the looks that they took with their eyes open.
  pub readonly seen: List<Sight> = [],
  // These are the scenes in which they nodded off.
  pub readonly naps: List<Int> = [],
  // This is the last scene that played while they were in their seat.
  pub readonly last_scene: Int = 0,
  drowsiness: Int = 0,
  nap_left: Int = 0,
}
  // Patience, and so the decision to leave, comes from their tastes and what they saw, and from
  // nothing else.
  claim @patience == patience_after(@tastes, @seen)
  // Anyone who has left did so over the last thing that they saw, which was in their last scene.
  claim if @patience <= 0 {
    @seen.last() is some(sight)
      and sight.scene == @last_scene
      and @tastes.judge(sight).is_complaint()
  }
  // They remember nothing from after their last scene.
  claim every sight in @seen { 0 <= sight.scene <= @last_scene }
  claim every scene in @naps { 0 <= scene <= @last_scene }
  claim @last_scene >= 0
  // They nodded off only in scenes that they saw, and a sleeper's last sight is where it happened.
  claim every scene in @naps { @seen.any(sight => sight.scene == scene) }
  claim if @nap_left > 0 { @seen.last() is some(sight) and @naps.last() == sight.scene }
  claim 0 <= @nap_left <= nap_length
  // Nobody nods off as they walk out, so a review can't tell of a nap that never began.
  claim @patience > 0 or @nap_left == 0
  // Someone who has left stays as they were, whatever method is added later.
  claim every method {
    if old @patience <= 0 { identical(self, old self) }
  }

// Each sight adds to someone's patience or takes from it, and it never goes above full.
spec fn patience_after(tastes: Tastes, seen: [Sight]) -> Int {
  latest = seen.last() else return tastes.temper.full_patience
  before = patience_after(tastes, seen[..seen.size - 1])
  min(before + tastes.judge(latest).patience_change, tastes.temper.full_patience)
}

// How many looks they've been in their seat for, awake or asleep.
pub spec fn Spectator.looks_sat_through(self) -> Int {
  @seen.size + nap_length * @naps.size - @nap_left
}

pub fn Spectator.new(tastes: Tastes, seat: Int) -> Spectator {
  claim not result.has_left() and result.seen.is_empty() and result.last_scene == 0
  claim result.tastes == tastes and result.naps.is_empty() and not result.is_asleep()
  claim result.seat == seat

  Spectator { seat, tastes, patience: tastes.temper.full_patience }
}

pub fn Spectator.has_left(self) -> Bool {
  claim result == (patience_after(@tastes, @seen) <= 0)

  @patience <= 0
}

pub fn Spectator.is_asleep(self) -> Bool {
  claim result == (@nap_left != 0)

  @nap_left > 0
}

pub fn Spectator.is_watching(self) -> Bool { not @has_left() and not @is_asleep() }

// How much of their patience they have left, from 0 to 1.
pub fn Spectator.share_of_patience(self) -> F64 {
  F64(max(@patience, 0)) / F64(@tastes.temper.full_patience)
}

// The looks that they took at a scene past its title card.
pub fn Spectator.action_seen(self, scene: Int) -> List<Sight> {
  @seen.filter(sight => sight.scene == scene and not sight.is_card)
}

pub fn Spectator.watch(edit self, sight: Sight) {
  proved require sight.scene >= @last_scene

  // Someone who has left sees nothing more, and never comes back.
  claim if old @has_left() { identical(self, old self) } else { @last_scene == sight.scene }

  // They see just what's on the screen, and only if they're there and awake.
  spec is_looking = not old @has_left() and not old @is_asleep()
  claim @seen == if is_looking { old @seen + [sight] } else { old @seen }

  // Nobody leaves in their sleep, or over something that they had no complaint about.
  claim if @has_left() and not old @has_left() {
    is_looking and @tastes.judge(sight).is_complaint()
  }

  // A nap is recorded just when they fall asleep, and in the scene that's then on the screen.
  claim @naps == if is_looking and @is_asleep() { old @naps + [sight.scene] } else { old @naps }

  // They sleep through the next 30 looks, and then wake.
  claim if is_looking and @is_asleep() { @nap_left == 30 }
  claim if old @is_asleep() and not old @has_left() { @nap_left == old @nap_left - 1 }

  claim @tastes == old @tastes and @seat == old @seat
  claim old @has_left() or @looks_sat_through() == old @looks_sat_through() + 1

  if @has_left() { return }
  @last_scene = sight.scene
  if @nap_left > 0 {
    @nap_left -= 1
    return
  }

  impression = @tastes.judge(sight)
  @seen.push(sight)
  @patience = min(@patience + impression.patience_change, @tastes.temper.full_patience)
  @drowsiness = max(@drowsiness + impression.drowsiness, 0)
  if @patience > 0 and @drowsiness >= nods_off_at(@tastes) {
    @drowsiness = 0
    @nap_left = nap_length
    @naps.push(sight.scene)
  }
}

fn nods_off_at(tastes: Tastes) -> Int {
  if tastes.is_sleepy { 45 } else { 130 }
}
