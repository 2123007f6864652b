// The customers, in the order that they line up on the first day. Each is quicker than the last.
import ./reach { Delay }

// The most that a customer would tip, in lira.
pub type Purse = Int where 0 <= it <= 100

// The delay and the patience are in ticks, of which there are 25 a second.
pub table Customer | title: Str           | delay: Delay | patience: Size | purse: Purse | greeting: Str {
  granny           | "Granny Nermin"      | 20           | 750            | 40           | "Be gentle, dear."
  tourist          | "Todd the tourist"   | 17           | 550            | 60           | "I saw this online!"
  child            | "Little Elif"        | 14           | 375            | 30           | "Mine! Mine! Mine!"
  banker           | "Kemal the banker"   | 12           | 325            | 100          | "I have a meeting."
  critic           | "Madame the critic"  | 10           | 450            | 80           | "Surprise me."
  keeper           | "Volkan, goalkeeper" | 8            | 400            | 100          | "Nothing gets past me."
}
