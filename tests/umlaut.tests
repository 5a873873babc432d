// The ways of typing ü. colons.tests covers whether a colon is part of one.

import ./helpers { marks, numbers }

test "each common way of typing ü is recognized" {
  u = each("ü", "u\u{308}", "v", "u:", "uu")
  expect marks("n{u}3er2 l{u}e4 l{u}5xing2") == "nǚ'ér lüè lüxíng"
  expect marks("l{u}xing2") == if u == "u:" { none } else { some("lüxíng") }
  expect marks("j{u}3 q{u}4 x{u}e2 y{u}an2") == "jǔ qù xué yuán"
  expect numbers("n{u}3 q{u}5") == "nü3 qu"
}

test "a capital ü stays a capital" {
  u = each("Ü", "V", "U:", "UU")
  expect marks("N{u}3 X{u}2") == "NǙ XÚ"
}

test "a plain u is ü only in lüe and nüe" {
  expect marks("lue4 NUE4 lu4 nu3 luan4 lu4e2 lùé") == "lüè NÜÈ lù nǔ luàn lù'é lù'é"
}
