// The rows that the server saves. A form shows the message that follows each `where`.
import json { Json }
import time
import server/store

pub type Name = Text
  where not it.is_blank() and it.char_count() <= 40, "Enter a name of up to 40 characters."

// ## Exchanges

pub type Title = Text
  where not it.is_blank() and it.char_count() <= 60, "Give it a name of up to 60 characters."

// This is text so that it can be in any currency, or say "handmade only".
pub type Budget = Text where it.char_count() <= 30, "Keep the budget to 30 characters."

pub type Description = Text where it.char_count() <= 500, "Keep this to 500 characters."

pub data Details { title: Title, day: time.Date, budget: Budget, description: Description }

// Whoever has `code` may join, except those whom the organizer has removed since it was made. The
// screens call this the "invitation link". In the code, an invitation only ever asks one person to
// an exchange that's run again.
pub data JoinLink { code: Text, barred_ids: List<Text> = [] }

// All that the group may know of a draw or a repair: when it was, and who was in it.
pub data DrawRecord { at: Moment, member_ids: List<Text> }

// The exchange that one runs again, as it stood then. It may have been deleted since.
pub data Earlier { id: Text, was_drawn: Bool }

pub data Exchange {
  details: Details,
  organizer_id: Text,
  link: JoinLink,
  last_draw: DrawRecord? = none,
  earlier: Earlier? = none,

  // Whether its invitations are open, as they are from when it's run again until its first draw or
  // a new link.
  is_inviting: Bool = false,
}

pub Exchange is store.Row { link as "invitation" }

pub data ExchangeIndexes { organizer: store.Index<Text>, code: store.Index<Text> }

pub ExchangeIndexes is store.Indexes<Text, Exchange> {
  fn add_keys(edit self, _id: Text, exchange: Exchange) {
    @organizer.add(exchange.organizer_id)
    @code.add_unique(exchange.link.code)
  }
}

// ## Members

// Someone who is `ready` has told the organizer that their wishes and exclusions are done. The row
// of someone who is `out` stays, so that their giver can be told who has gone. Those who are
// carried over from an earlier exchange are `out` too, until they join.
pub type Standing = preparing | ready | out

// `name` is what this group calls them, such as "Grandma".
pub data Membership { name: Name, standing: Standing = :preparing }

pub data MembershipIndexes { user: store.Index<Text> }

pub MembershipIndexes is store.Indexes<(Text, Text), Membership> {
  fn add_keys(edit self, key: (Text, Text), _membership: Membership) { @user.add(key.1) }
}

// What has been heard from someone who was invited by name. Their row goes when they join.
pub type Answer = unanswered | declined

// ## Wishes

pub type WishTitle = Text
  where not it.is_blank() and it.char_count() <= 80, "Say what you'd like, in up to 80 characters."

pub type Hint = Text where it.char_count() <= 300, "Keep the hints to 300 characters."

pub type Link = Text
  where it.size <= 1_000
      and (it.is_empty() or it.starts_with("https://") or it.starts_with("http://")),
    "Paste a web address that starts with https://, of up to 1,000 characters."

pub data WishDetails {
  title: WishTitle,
  hint: Hint = "",
  link: Link = "",
  is_favorite: Bool = false,
}

pub data Wish { key number: Int, details: WishDetails }

// `ever_added` gives each wish a number that no earlier one had.
pub data WishList { wishes: List<Wish> = [], ever_added: Int = 0 }

// ## The draw

pub data Exclusions { ids: List<Text> }

// Each giver has the recipient at the same position.
pub data Draw { giver_ids: List<Text>, recipient_ids: List<Text> }
  where giver_ids.size == recipient_ids.size

pub fn Draw.recipient_of(self, giver_id: Str) -> Text? {
  // The proofs of secrecy and the code both call this, so only this claim would notice if it gave
  // someone another giver's recipient.
  claim match result {
    some(id) => any i in 0..@giver_ids.size {
      @giver_ids[i] == giver_id and @recipient_ids[i] == id
    }
    none => not @giver_ids.has(giver_id)
  }

  @recipient_ids[try @giver_ids.find(giver_id)]
}

pub fn Draw.giver_of(self, recipient_id: Str) -> Text? {
  // This picks who is emailed about someone, so it has to be their own giver.
  claim match result {
    some(id) => any i in 0..@giver_ids.size {
      @giver_ids[i] == id and @recipient_ids[i] == recipient_id
    }
    none => not @recipient_ids.has(recipient_id)
  }

  @giver_ids[try @recipient_ids.find(recipient_id)]
}

// ## Giving

pub type Progress = looking | bought | wrapped

// The name that a giver last found in their envelope, and how far they've got with that gift.
pub data Gift { recipient_id: Text, progress: Progress = :looking }

pub type NoteText = Text
  where not it.is_blank() and it.char_count() <= 500, "Write a note of up to 500 characters."

pub data Note { author_id: Text, text: NoteText }

// ## Emails

// The kinds of email. news_wording.stet has what each says.
pub type News =
  | new_name
  | recipient_left
  | recipient_back
  | undone
  | note
  | reply
  | removed
  | turnover
  | invited

pub News is Json { is_saved = true }

// A letter without its address.
pub data Advice { news: News, about_id: Text? }

// Someone who has left isn't emailed about their recipient, so this is kept to catch them up.
pub data Absence {
  // The email that they don't need on coming back, since it would only mean that their recipient
  // stands as when they left. An earlier release didn't save this.
  needless: News?,
  held: List<Advice> = [],  // These hadn't been sent by the time that they left.
}

pub Absence is store.Row { needless as "left_with" }
