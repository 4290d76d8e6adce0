// The guest list says what everyone likes, and how they're getting on.
import ./cinema
import ./portrait { Portrait }
import ./rules/guest_notes
import ./rules/reaction { reaction_of }
import ./rules/villagers { villagers }

pub view Guests() {
  <section aria-labelledby="guests">
    <h2 id="guests">"Who’s coming tonight"</h2>
    <ul>
      for seat in 0..villagers.size { <Guest seat={seat}/> }
    </ul>
  </section>
}

view Guest(seat: Int) {
  live villager = villagers[seat]
  live reaction = cinema.show.spectator_at(seat).map(it => reaction_of(it))
  live excuse = if cinema.festival is some(it) {
    guest_notes.excuse(it.standing(seat))
  } else {
    none
  }

  <li class.gone={@reaction == :gone} class.away={@reaction is none}>
    <Portrait villager={@villager} face={@reaction?.face else :calm}/>
    <h3>
      {@villager.name}
      if cinema.phase != :waiting and @reaction is some(reaction) {
        <small class.unhappy={reaction.is_unhappy()}>{reaction.status}</small>
      }
    </h3>
    <p>{guest_notes.describe(@villager.tastes)}</p>
    if @excuse is some(words) { <p class="excuse">{words}</p> }
  </li>
}
