// The pattern book, which has ready-made targets.
import ./pictures { Picture }

pub type Pattern = tide | diamond | heart | boat | moon | fish

pub fn Pattern.picture(self) -> Picture {
  pictures.parse(@rows().words().list()) else panic("the pattern book has only whole pictures")
}

fn Pattern.rows(self) -> Str {
  match self {
    :tide => """
      0000000000000
      0000000000000
      1111111111111
      1111111111111
      2222222222222
      2222222222222
      3333333333333
      3333333333333
      4444444444444
      """
    :diamond => """
      4432100012344
      4321004001234
      3210044400123
      2100442440012
      1004420244001
      2100442440012
      3210044400123
      4321004001234
      4432100012344
      """
    :heart => """
      0000000000000
      0003330333000
      0031233344300
      0032333344300
      0033333443300
      1113334433111
      1111334331111
      2222233322222
      2222223222222
      """
    :boat => """
      1111114111111
      1111104011001
      1111004001111
      1110004000111
      1100004000011
      1111114111111
      2244444444422
      3224444444223
      3333223332233
      """
    :moon => """
      4444444444444
      4144420014444
      4444200444414
      4444000444444
      4414200444444
      4444420014444
      4444444444444
      3333211123333
      3333332333333
      """
    :fish => """
      2222222222022
      2222222222220
      3033310013303
      3003100001333
      3000000040033
      3003100001333
      3033310013333
      4444444444444
      4444444444444
      """
  }
}

test "the first row that's written is the top one" {
  picture = Pattern.tide.picture()
  expect picture[8 * 13] == 0 and picture[12] == 4
}

test "every pattern is a whole picture" { expect each(Pattern.all).picture() != pictures.blank }
