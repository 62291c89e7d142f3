part of endings

proof fn nothing_to_replace(text: [u8], ending: [u8], at: Int) {
  require 0 <= at < ending.size, not text.has(ending[at])
  claim text.replace(ending, "\n") == text
}

proof fn replace_joints(lines: [List<u8>], joint: [u8], other: [u8]) {
  require joint.size > 0, every line in lines { not line.has(joint[0]) }
  claim lines.join(joint).replace(joint, other) == lines.join(other)
  decreases lines.size

  if lines.size > 1 {
    replace_joints(lines[1..], joint, other)
    replace_first(lines[0], joint, lines[1..].join(joint), other)
  }
}

proof fn replace_first(line: [u8], joint: [u8], rest: [u8], other: [u8]) {
  require joint.size > 0, not line.has(joint[0])
  claim (line + joint + rest).replace(joint, other) == line + other + rest.replace(joint, other)

  text = line + joint + rest
  prove appears_at(text, joint, line.size)
}
