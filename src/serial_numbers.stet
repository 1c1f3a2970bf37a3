// The form of a serial number: its series, a hyphen, and a number of five digits or more, as in
// A-00001. A series is named by the id of the order that began it, which may have hyphens too.

// The longest id, a hyphen and the longest Int.
pub type Serial = Text where 1 <= it.size <= 64 + 1 + 19, "must be a serial number"

pub fn in_series(series: Str, number: Int) -> Text { "{series}-{number.zero_pad(5)}" }

pub fn series_of(serial: Str) -> Text { serial.cut_last('-').0 }

// Compare serial numbers by this, since their texts are in another order past 99,999.
pub fn number_of(serial: Str) -> Int {
  serial.cut_last('-').1?.to_int() else panic("a serial number ends with a hyphen and a number")
}

// Within one series, this and then the text put serial numbers in order of number. An index uses
// it because the number itself would make each key different, which takes more memory.
pub fn rank_of(serial: Str) -> Int { serial.size }
