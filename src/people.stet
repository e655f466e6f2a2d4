// The families, and everyone else who stands in line.

pub table Family | label: Str {
  yours          | "You"
  okafors        | "Okafors"
  parks          | "Parks"
}

pub const family_count = 3

pub type Relative = elder | parent | child

pub type Stranger = nurse | monk | clown | coach | judge | pilot

pub type Person = relative(Family, Relative) | stranger(Stranger)

pub fn Person.family(self) -> Family? {
  if self is :relative(family, _) { family } else { none }
}

pub table Person.label(self) -> Str {
  :relative(:yours, :elder)    => "Gran"
  :relative(:yours, :parent)   => "Dad"
  :relative(:yours, :child)    => "Kit"
  :relative(:okafors, :elder)  => "Obi"
  :relative(:okafors, :parent) => "Oma"
  :relative(:okafors, :child)  => "Ozzy"
  :relative(:parks, :elder)    => "Pearl"
  :relative(:parks, :parent)   => "Paul"
  :relative(:parks, :child)    => "Pip"
  :stranger(:nurse)            => "nurse"
  :stranger(:monk)             => "monk"
  :stranger(:clown)            => "clown"
  :stranger(:coach)            => "coach"
  :stranger(:judge)            => "judge"
  :stranger(:pilot)            => "pilot"
}
