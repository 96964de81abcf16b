// The levels, from the easiest to the hardest, and the label that names a single cheese.
import json { Json }
import ./piece { SliceCount }

// `has_lights` says whether a hole lights up when it meets its match.
pub table Level | title: Str | slice_count: SliceCount | has_lights: Bool {
  mild          | "Mild"     | 5                       | true
  nutty         | "Nutty"    | 7                       | true
  mature        | "Mature"   | 9                       | false
  vintage       | "Vintage"  | 12                      | false
}

pub Level is Json

// There are few enough batches that a test can make every one of them.
pub const max_batch = 999
pub type Batch = Int where 1 <= it <= max_batch

// The same label always gives the same cheese, so it's all that a link or a saved game needs.
pub data Label { level: Level, batch: Batch }
pub Label is Json

pub fn Label.title(self) -> Text { "{@level.title} No. {@batch}" }

pub fn Label.code(self) -> Text { "{@level.name}-{@batch}" }

pub fn Label.from_code(code: Str) -> Label? {
  (name, some(number)) = code.cut('-') else return none
  Label { level: try Level.from_name(name), batch: try Batch.of(try number.to_int()) }
}

pub fn Label.seed(self) -> Int { @batch * 100 + Int(@level) }
