// Tells the files in which a # begins a comment from those that a C compiler may be given.
//
// C can include a file of any name, so only the kinds that are listed here count as scripts.
import ./places

const extensions = [
  "ac", "am", "awk", "bash", "bazel", "bzl", "cfg", "cmake", "conf", "gn", "gni", "gyp", "ini",
  "m4", "mak", "md", "mk", "pl", "pm", "ps1", "py", "pyi", "pyx", "r", "rb", "rst", "sh", "tcl",
  "toml", "yaml", "yml", "zsh",
]

const names = [
  ".gitattributes", ".gitignore", "build", "cmakelists.txt", "dockerfile", "doxyfile",
  "gnumakefile", "kconfig", "makefile", "meson.build", "sconscript", "sconstruct",
]

pub fn is_script(path: Str, bytes: [u8]) -> Bool {
  if bytes.starts_with("#!") { return true }

  // A template such as Makefile.in is of the kind that it makes.
  lower = places.name_of(path).lower_ascii()
  name = lower.trim_suffix(".in")
  names.has(name) or (name.cut_last('.').1 is some(extension) and extensions.has(extension))
}

expect is_script(each("a/b.py", "CMakeLists.txt", "a/Makefile", "Makefile.in", "a.b.SH"), "")
expect not is_script(each("a.c", "config.h.in", "table.txt", "a.py/b", "a.py.h", "py", ""), "")
expect is_script("configure", "#!/bin/sh") and not is_script("a.c", "\n#!/bin/sh")
