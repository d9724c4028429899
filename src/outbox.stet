// What a player has yet to be sent, and the rules for one who reads slowly.
import ./game { Status }

// A player with more bytes than this waiting, apart from news, is too far behind. The largest
// family tree fits in it.
const max_backlog = 1 << 20

// With more bytes of news than this waiting, further news is left out. So a flood can't fill the
// memory.
const max_waiting_news = 256 << 10

// With more bytes than this still in the socket, the news that's waiting is dropped. A socket can
// hold megabytes, which would make a slow reader's round come too late. This much takes under three
// seconds to read at 100 KB a second.
const max_on_the_way = 256 << 10

// `text` is certain to be sent. `news` has come since, and may still be dropped. If `is_last` is
// set, the connection ends after this outbox.
pub data Outbox { text: Text = "", news: Text = "", is_last: Bool = false }

// What one event has for a player: the outcome of their own act, nothing but news, or anything
// else.
pub type Mail = own | news | other

pub type Handling = guarantee | send_if_possible | send_and_cut_off

// Returns none if the mail is to be left out. `status` is a search, so it's only made if it
// matters.
pub fn Outbox.handling(self, mail: Mail, status: fn() -> Status) -> Handling? {
  if @is_last { return none }
  match mail {
    // A player can't cause another event until they've taken their outbox.
    :own => :guarantee
    :news => if @news.size <= max_waiting_news { :send_if_possible } else { none }
    :other => if @text.size <= max_backlog { :guarantee } else { handling_past_backlog(status()) }
  }
}

fn handling_past_backlog(status: Status) -> Handling? {
  match status {
    // A round has only so much to say, apart from news.
    :playing(_) => :guarantee

    // If they were cut off now, their connection could end after their round had begun.
    :ready => none

    // They get this last mail, since it may be the reveal of a round that they've just played in.
    :watching => :send_and_cut_off
  }
}

pub fn Outbox.accept(edit self, text: Str, handling: Handling) {
  match handling {
    :guarantee => @guarantee_news_and(text)
    :send_if_possible => @news.add(text)
    :send_and_cut_off => {
      @guarantee_news_and("{text}You fell too far behind.\n")
      @is_last = true
    }
  }
}

// The news that's waiting came first, so it can keep its place only by becoming certain too.
fn Outbox.guarantee_news_and(edit self, text: Str) {
  @text.add(replace(edit @news, ""))
  @text.add(text)
}

pub fn Outbox.drop_news_if_lagging(edit self, bytes_on_the_way: Int) {
  if bytes_on_the_way > max_on_the_way { @news = "" }
}

pub fn Outbox.into_text(take self) -> Text { take @text + @news }
