// Which spellings are one name, and which of them a pupil or a class is known by.
import unicode
import ./reply { Reply, Sender }

// Two pupils' names, or two classes, have the same key if they differ only in capitals, in the
// spaces between words, or in how an accent is typed.
fn spelling_key(name: Str) -> Text { unicode.name_key(unicode.words(name).join(" ")) }

spec fn is_same_class(one: Reply, other: Reply) -> Bool {
  spelling_key(one.sender.class) == spelling_key(other.sender.class)
}

spec fn is_same_pupil(one: Reply, other: Reply) -> Bool {
  is_same_class(one, other) and spelling_key(one.sender.name) == spelling_key(other.sender.name)
}

// `reply` is the one at `at`, with the class of the first reply from its class, and the name of the
// first from its pupil.
pub spec fn is_first_spelling(reply: Reply, sent: [Reply], at: Int) -> Bool {
  sent.get(at) is some(own)
    and sent.find_where(each => is_same_class(each, own)) is some(first_of_class)
    and sent.find_where(each => is_same_pupil(each, own)) is some(first_of_pupil)
    and reply == Reply {
      ..own,
      sender: Sender {
        name: sent[first_of_pupil].sender.name,
        class: sent[first_of_class].sender.class,
      },
    }
}

// Gives each pupil and each class one spelling, so that the rest of the program can compare them as
// plain text.
pub fn as_first_spelled(sent: [Reply]) -> List<Reply> {
  claim result.size == sent.size
  claim every at, reply in result { is_first_spelling(reply, sent, at) }

  classes = first_positions(sent.map(reply => spelling_key(reply.sender.class)))
  pupils = first_positions(
    List.filled_by(sent.size, at => (classes[at], spelling_key(sent[at].sender.name)))
  )
  List.filled_by(sent.size, at => Reply {
    ..sent[at],
    sender: Sender { name: sent[pupils[at]].sender.name, class: sent[classes[at]].sender.class },
  })
}

// For each key, where the first one that's equal to it is.
fn first_positions<K: Key + Copy>(keys: [K]) -> List<Size> {
  claim result.size == keys.size
  claim every at, first in result { keys.find(keys[at]) == first }

  var seen = Map<K, Size>(), firsts = List<Size>()
  for at, key in keys {
    invariant firsts.size == at and every each, first in firsts { keys.find(keys[each]) == first }
    invariant every earlier in keys[..at] { seen.has(earlier) }
    invariant every known, first in seen { keys.find(known) == first }

    firsts.push(seen.get_or_insert(key, at))
  }

  firsts
}
