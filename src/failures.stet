// Why a command stops with an error.
import cli

// A file that the command can't use, and why.
pub data BadFile { name: Text, reason: Text }

pub fn bad_file(file: cli.File, reason: Str) -> BadFile { BadFile { name: file.text(), reason } }
