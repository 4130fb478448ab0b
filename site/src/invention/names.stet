// Invented names. Only a village's name has a telling ending, so no other name gives a false clue.
import random { Rng }

const district_heads = "Al Bar Brin Cal Cor Dun Dar El Es Fal Fen Gar Gil Hal Hes Il Is Jor Kel Kir"
  + " Lor Lun Mar Mel Nor Nev Or Os Pel Pol Quen Ros Run Sal Sor Tar Tam Ul Um Val Ver Wen Wyn Yar"
  + " Zel Ard Bel Tor"

const district_tails = "a en eth ia is mar dal ney wen ay"

const village_stems = "Amber Brant Calder Dorn Elder Farn Grend Hask Isk Jarn Kest Lind Marl Nett"
  + " Orl Pell Rook Sedg Tarn Ulst Varn Wend Yarr Zell Bram Crom Drav Fask Gorm Hart Kirn Lask"
  + " Mord Norl Osk Pend Rask Selm Tolv Vesp Wald Brisk Corm Dask Melv Stav Tamb Tress"

const country_heads =
  "Aval Bress Card Dorm Estr Falm Gald Herv Istr Kest Lorv Merr Norv Ost Pell Sarn"

const country_tails = "avia enia oria esia mark land aine onne"

fn words(text: Str) -> List<Text> { text.split(' ').list().map(word => Text(word)) }

fn any_word(text: Str, edit rng: Rng) -> Text { rng.choice(words(text)) else panic("no words") }

pub fn country_name(edit rng: Rng) -> Text {
  head = any_word(country_heads, edit rng)
  head + any_word(country_tails, edit rng)
}

// No two begin alike, so that they're easy to tell apart on the map.
pub fn district_names(count: Size, edit rng: Rng) -> List<Text> {
  heads = rng.sample(words(district_heads), count)
  heads.map(head => head + any_word(district_tails, edit rng))
}

pub fn village_names(count: Size, edit rng: Rng) -> List<Text> {
  rng.sample(words(village_stems), count)
}
