test is_same_name {
  "Pump", " pUMP\u{a0}"         => true
  "Rührkessel", "RÜHRKESSEL"    => true
  "Séchoir", "Se\u{301}choir"   => true
  "Séchoir", "Sechoir"          => false
  "Glycol pump", "Glycol  pump" => false
  "Pump", "Pump 2"              => false
}
