import ./rules { Label }

// Reads labels such as "RV.", where a dot is a blank.
pub fn labels_of(letters: Str) -> List<Label> {
  letters.bytes.map(letter => match letter {
    'R' => Label.ridge
    'V' => Label.valley
    else => Label.blank
  })
}

// Every way to label this many creases, leaving none blank.
pub fn all_labelings(count: Size) -> List<List<Label>> {
  List.filled_by(1 << count, bits => {
    List.filled_by(count, i => if (bits >> i) & 1 == 1 { Label.ridge } else { Label.valley })
  })
}
