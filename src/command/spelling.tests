// Generates rules in all the ways that a command line can give them.
import /src/plain { Digit, Game }

type Amount = Int where 0 <= it <= 12
type Amounts = one(Amount) | range(low: Amount, more: Amount) | from(Amount)
type AmountList = List<Amounts> where 1 <= it.size <= 3
type Flag = takes(AmountList) | splits(AmountList)
type Flags = List<Flag> where it.size <= 4

// The rules as a user might give them.
pub type Spelling { code: Game?, flags: Flags, unequal: Bool }

// Returns the arguments, and the game that they mean for heaps of up to 40.
pub fn Spelling.spell(self) -> (Text, Game) {
  code = @code else Game.of("0.0")
  var digits =
    List.filled_by(40, i => Digit([0, 1, 2].sum(left => Int(code.allows(i + 1, left)) << left)))
  var splits_freely = code.splits_freely, words = List<Text>()
  if @code is not none or @flags.is_empty() { words.push(code.code()) }
  for flag in @flags {
    (name, list, least, bits) = match flag {
      :takes(list) => ("--take", list, 1, 3)
      :splits(list) => ("--split", list, 0, 4)
    }

    var parts = List<Text>()
    for amounts in list {
      (low, high, text) = match amounts {
        :one(n) => (least + n, least + n, "{least + n}")
        :range(n, more) => (least + n, least + n + more, "{least + n}-{least + n + more}")
        :from(n) => (least + n, 40, "{least + n}-")
      }

      parts.push(text)
      for taken in low..=high {
        if taken == 0 { splits_freely = true } else { digits[taken - 1] |= bits }
      }
    }

    words.push("{name} {parts.join(",")}")
  }

  unequal = @unequal and (splits_freely or digits.any(digit => digit >= 4))
  if unequal { words.push("--unequal") }
  (words.join(" "), Game { splits_freely, digits, repeats: false, unequal })
}
