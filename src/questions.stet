// Answers the requests that anyone may make and that save nothing.
import ./listings
import ./lookups
import ./protocol { Question }
import ./reply
import ./selection { Selection }
import ./shots
import ./state { State }

pub fn answer(edit selection: Selection, state: State, question: Question) -> Text {
  match question {
    :list_episodes => reply.list(listings.episodes(state))
    :select_episode(episode) => {
      selection.select_episode(state, episode)
      reply.ok(episode)
    }
    :list_shots => reply.list(listings.shots(state, selection.episode_name()))
    :select_shot(name) => reply.ok(listings.describe_shot(name, selection.select_shot(state, name)))
    :list_characters => reply.list(listings.characters(shots.get(state, selection.shot_id())))
    :select_character(name) =>
      reply.ok(listings.describe_character(name, selection.select_character(state, name)))
    :look_up(lookup) => lookups.answer(state, selection.palette_id(state), lookup)
    :list_outdated(look) => reply.list(listings.outdated_shots(state, look))
    :list_palettes => reply.list(listings.palettes(state))
    :show_newest(look, lighting) =>
      lookups.answer(state, state.book.newest_id(look, lighting), :palette)
    :list_reserved => reply.list(listings.reserved(state))
  }
}
