part of endings

proof fn join_lacks(lines: [List<u8>], joint: [u8], byte: u8) {
  require not joint.has(byte), every line in lines { not line.has(byte) }
  claim not lines.join(joint).has(byte)
}

proof fn nothing_to_replace(text: [u8], ending: [u8], at: Int) {
  require 0 <= at < ending.size, not text.has(ending[at])
  claim text.replace(ending, "\n") == text
}

proof fn replace_joints(lines: [List<u8>], joint: [u8], other: [u8]) {
  require joint.size > 0, every line in lines { not line.has(joint[0]) }
  claim lines.join(joint).replace(joint, other) == lines.join(other)
  decreases lines.size

  if lines.size > 1 {
    replace_joints(lines[1..], joint, other)
    prove lines.join(joint) == lines[0] + joint + lines[1..].join(joint)
    prove lines.join(other) == lines[0] + other + lines[1..].join(other)
    replace_first(lines[0], joint, lines[1..].join(joint), other)
  }
}

proof fn replace_first(line: [u8], joint: [u8], rest: [u8], other: [u8]) {
  require joint.size > 0, not line.has(joint[0])
  claim (line + joint + rest).replace(joint, other) == line + other + rest.replace(joint, other)

  text = line + joint + rest
  prove appears_at(text, joint, line.size)
  prove every at in 0..line.size { not appears_at(text, joint, at) }
  prove text.find_bytes(joint) == line.size
}
