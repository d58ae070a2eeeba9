// How a proposal's outlook is put to the chairs.
import ../../src/forecast { Prospect }
import ../../src/outlook { Outlook }
import ../../src/review { Listing }

// Whether it could be accepted now, beside the rest of the draft.
pub table has_place(outlook: Outlook) -> Bool {
  :suggested or :fits or :wasteful or :drafted   => true
  :topic_full or :set_aside or :speaker_disabled => false
  :accepted or :declined                         => false
}

pub table label(outlook: Outlook) -> Str {
  :suggested        => "Suggested"
  :fits             => "Also fits"
  :wasteful         => "Leaves a gap"
  :topic_full       => "Topic full"
  :set_aside        => "Set aside"
  :speaker_disabled => "Speaker disabled"
  :drafted          => "In the draft"
  :accepted         => "Accepted"
  :declined         => "Declined"
}

table meaning(outlook: Outlook) -> Str {
  :suggested        => "This is in the suggested program, which fills as many openings as any could."
  :fits             => "This isn't in the suggested program, but one that has it can be just as full."
  :wasteful         => "This speaker is needed on another topic. Accepting this leaves one more opening that nobody can fill."
  :topic_full       => "This topic already has all the talks that it wants."
  :set_aside        => "This speaker already has an accepted talk, and can give only one."
  :speaker_disabled => "This speaker's account is disabled. Until it's enabled, this doesn't count toward its topic and can't be accepted."
  :drafted          => "This talk will be accepted when the draft is announced. Until then, only chairs can tell."
  :accepted         => "This talk is in the program."
  :declined         => "This no longer counts toward its topic."
}

pub table explanation(outlook: Outlook, without_draft: Prospect) -> Str {
  :set_aside  | :set_aside  => meaning(outlook)
  :set_aside  | _           => "This speaker has another talk in the draft, and can give only one. To draft or accept this, take that one out."
  :topic_full | :topic_full => meaning(outlook)
  :topic_full | _           => "The draft fills this topic. To draft or accept this, take one of its talks out."
  _           | _           => meaning(outlook)
}

pub table effect_of_accepting(outlook: Outlook, without_draft: Prospect) -> Str {
  :wasteful | _         => meaning(outlook)
  _         | :wasteful => "Without the draft, this speaker is needed on another topic. Accepting this now leaves a gap, and lowers the public number that could be filled."
  :drafted  | _         => "This won't wait for the rest of the draft to be announced."
  _         | _         => meaning(outlook)
}

table tone(outlook: Outlook) -> Literal {
  :suggested                     => "primary"
  :wasteful                      => "warning"
  :drafted                       => "hue-3"  // teal
  :accepted                      => "success"
  :declined or :speaker_disabled => "danger"
  :fits                          => ""
  else                           => "muted"
}

// A decided proposal's outlook is its decision, so a disabled speaker takes a second badge.
pub fn marks(listing: Listing) -> List<Outlook> {
  if listing.is_speaker_disabled and listing.outlook is not :speaker_disabled {
    [listing.outlook, :speaker_disabled]
  } else {
    [listing.outlook]
  }
}

pub view OutlookBadges(listing: Listing) {
  <span class="badges">
    for mark in marks(listing) { <Badge outlook={mark}/> }
    if listing.is_edited_since_drafted { <span class="badge warning">"Edited since drafted"</span> }
  </span>
}

view Badge(outlook: Outlook) {
  <span class="badge {tone(outlook)}">{label(outlook)}</span>
}
