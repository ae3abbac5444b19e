// The reasons why a file can't leave, whatever it includes.
import ./includes { Name }
import ./terms { Sighting }

pub type Fault =
  | no_owner
  | private_owner(Text)
  | not_a_file
  | unclear_include(line: Int)
  | unclear_route(line: Int, through: Text)
  | altered_include(line: Int)
  | include_in_notice(Name)
  | unclear_notice
  | path_not_utf8
  | term_in_path(term: Text)
  | term_in_file(Sighting)
  | term_in_notice(term: Text)
  | unchecked
