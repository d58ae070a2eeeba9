// Facts about calls, which don't depend on how their figures are worked out.
part of meaning

// So ratings, which only sort the proposals, can't change which of them would leave a gap.
pub proof fn order_is_ignored(call: Call, sorted: Call) {
  require call.wanted == sorted.wanted and is_permutation(call.entries, sorted.entries)

  claim every entry: Entry {
    every outlook: Outlook {
      call.is_outlook_right(entry, outlook) == sorted.is_outlook_right(entry, outlook)
    }
  }

  prove call.accepted() == sorted.accepted()
  prove every id: Text { call.accepted_on(id) == sorted.accepted_on(id) }
  prove every id: Text { call.has_talk(id) == sorted.has_talk(id) }
  prove every entry: Entry { call.is_waiting(entry) == sorted.is_waiting(entry) }
  prove every choice: Choice {
    call.can_accept(choice.talks) == sorted.can_accept(choice.talks)
  }

  prove every entry: Entry { call.leaves_gap(entry) == sorted.leaves_gap(entry) }
}
