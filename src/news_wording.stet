// What each email says. None names anybody, since families share inboxes.
import ./rows { Exchange, News }

pub type Destination = exchange_page | join_page | nowhere

pub data Wording { subject: Text, advice: Text, leads_to: Destination }

// `has_opened` is whether the reader has ever opened their envelope.
pub fn wording_of(news: News, has_opened: Bool) -> Wording {
  match news {
    :new_name => Wording {
      subject: "There's a new name in your envelope",
      advice: "Open it when nobody is looking.",
      leads_to: :exchange_page,
    }
    :recipient_left => Wording {
      subject: "Your recipient has dropped out",
      advice: "Hold off on shopping until you get a new name.",
      leads_to: :exchange_page,
    }
    :recipient_back if has_opened => Wording {
      subject: "Your recipient is back",
      advice: "You can carry on shopping for them.",
      leads_to: :exchange_page,
    }

    // The only name that they've seen may be that of an earlier recipient who dropped out.
    :recipient_back => Wording {
      subject: "Your recipient is back",
      advice: "You can carry on shopping for them. Open your envelope first, to see who it is.",
      leads_to: :exchange_page,
    }
    :undone => Wording {
      subject: "The draw has been undone",
      advice: "Hold off on shopping until names are drawn again.",
      leads_to: :exchange_page,
    }
    :note => Wording {
      subject: "Your secret giver has sent you a note",
      advice: "It's under Wishes.",
      leads_to: :exchange_page,
    }
    :reply => Wording {
      subject: "Your recipient has sent you a note",
      advice: "It's in your envelope.",
      leads_to: :exchange_page,
    }
    :removed => Wording {
      subject: "You're no longer in a gift exchange",
      advice: "The organizer took you out, so you needn't bring a gift.",
      leads_to: :nowhere,
    }
    :turnover => Wording {
      subject: "Your draw needs a repair",
      advice: "The group has changed since names were drawn.",
      leads_to: :exchange_page,
    }
    :invited => Wording {
      subject: "You're invited to a gift exchange",
      advice: "It's being run again, and you can join by this link.",
      leads_to: :join_page,
    }
  }
}

pub fn Wording.body(self, site_url: Href, exchange_id: Str, exchange: Exchange) -> Text {
  words = "{exchange.details.title}\n\n{@subject}. {@advice}\n"
  link: Href = match @leads_to {
    :exchange_page => "{site_url}/exchanges/{exchange_id}"
    :join_page => "{site_url}/join/{exchange.link.code}"
    :nowhere => return words
  }

  "{words}\n{link}\n"
}
