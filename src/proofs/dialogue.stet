part of dialogue

proof fn slips_stay(chars: [Char], count: Int) {
  require 0 <= count <= chars.size
  claim if has_slip(chars[..count]) { has_slip(chars) }
}
