// Answers the requests that anyone may make and that save nothing.
import ./book { PaletteId }
import ./listings
import ./lookups
import ./protocol { Lookup, Question }
import ./reply
import ./selection { Selection }
import ./shots
import ./state { State }

// **Lookups.** Whether this is the reply from the selected shot's palette for the selected
// character.
pub spec fn is_from_shot(text: Text, selection: Selection, state: State, lookup: Lookup) -> Bool {
  selection.palette_in(state) is some(id) and lookups.is_answer(text, state.book, id, lookup)
}

pub fn answer(edit selection: Selection, state: State, question: Question) -> Text {
  claim if succeeds { selection.is_after(old selection, question) }
  claim if fails { selection == old selection }
  claim if succeeds and question is :look_up(lookup) {
    is_from_shot(result, selection, state, lookup)
  }

  // Once the shot has a palette, the only lookup that's refused is of a part that isn't in it.
  claim if fails and question is :look_up(lookup) and selection.palette_in(state) is some(id) {
    lookup is :color(part, _) and state.book.palettes.row(id)?.parts.has(part) == false
  }

  claim if succeeds and question is :show_newest(look, lighting) {
    state.book.newest.row((look, lighting)) is some(version)
      and lookups.is_answer(result, state.book, PaletteId { look, lighting, version }, :palette)
  }

  // The reply to a choice is `OK`, and then the row that its list has for it.
  match question {
    :list_episodes => reply.list(listings.episodes(state))
    :select_episode(episode) => {
      selection.select_episode(state, episode)
      reply.ok(episode)
    }
    :list_shots => reply.list(listings.shots(state, selection.episode_name()))
    :select_shot(name) => reply.ok(listings.shot_row(name, selection.select_shot(state, name)))
    :list_characters => reply.list(listings.characters(shots.get(state, selection.shot_id())))
    :select_character(name) =>
      reply.ok(listings.character_row(name, selection.select_character(state, name)))
    :look_up(lookup) => lookups.answer(state, selection.palette_id(state), lookup)
    :list_outdated(look) => reply.list(listings.outdated_shots(state, look))
    :list_palettes => reply.list(listings.palettes(state))
    :show_newest(look, lighting) =>
      lookups.answer(state, state.book.newest_id(look, lighting), :palette)
    :list_reserved => reply.list(listings.reserved(state))
  }
}
