// Who is still due at a section that hasn't started. Nobody records that one was given up, so it's
// taken to have been once a section that was planned for later has started.
import ./state { SectionKey, State }

// Whether the pupil has yet to sit that section, and neither they nor its room have started one
// that was planned for later.
pub spec fn is_due_at(state: State, key: SectionKey, pupil: Str) -> Bool {
  state.sections.row(key) is some(section)
    and section.seats.get(pupil) is some(:expected)
    and every other: SectionKey {
      if state.sections.row(other) is some(later) and later.plan.start > section.plan.start {
        later.seats.get(pupil) is not some(:testing | :finished(_))
          and (other.0 != key.0 or later.phase is :planned)
      }
    }
}
