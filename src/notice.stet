// Which of a beat's events an animal notices. A gazelle's head may go up or down partway through.
import ./savanna { Event }
import ./sight { Figure }

// `start` is the animal as the beat found it.
pub fn events_noticed(start: Figure, events: [Event]) -> List<Event> {
  var me = copy start, noticed = List<Event>()
  for event in events {
    if event == Event.lowered_head(me.tag) { me.is_grazing = true }
    if event == Event.lifted_head(me.tag) { me.is_grazing = false }
    if notices(me, event) { noticed.push(event) }
  }

  noticed
}

// Splits what an animal noticed where its head first went down. If it didn't, the first part is
// empty.
pub fn split_at_lowered_head(noticed: [Event]) -> ([Event], [Event]) {
  at = noticed.find_where(event => event is :lowered_head(_)) else 0
  (noticed[..at], noticed[at..])
}

fn notices(me: Figure, event: Event) -> Bool {
  match event {
    :rain_moved(_) => true
    :reached_goal(tag)
      | :lowered_head(tag)
      | :lifted_head(tag)
      | :ate(tag)
      | :ran_out_of_grass(tag) => tag == me.tag
    :leapt(leaper, _) => me.can_see(leaper.place)
    :chase_began(hunter, prey) => me.can_see(hunter.place) and me.can_see(prey.place)
    :chase_ended(track) if track.involves(me.tag) => true

    // A chase that passed close by may have ended far off.
    :chase_ended(track) if me.is_grazing => {
      end = track.last_fix()
      me.can_see(end.hunter.place) and me.can_see(end.prey.place)
    }
    :chase_ended(track) => track.fixes.any(fix => me.can_see(fix.prey.place))
  }
}
