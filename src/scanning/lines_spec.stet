// The terms that the claims in lines.stet use.
part of lines

// Whether the word is one of the ways to write that result.
spec fn is_pass_result(word: Str) -> Bool { word == "PASS" or word == "Pass" or word == "pass" }
spec fn is_fail_result(word: Str) -> Bool { word == "FAIL" or word == "Fail" or word == "fail" }

// Whether the vocabulary has all of the results and the program's tests, and nothing else.
pub spec fn Vocabulary.is_for(self, program: Program) -> Bool {
  (every at, term in @terms { spells(@finder.names.get(at) else "", term, program) })
    and (every word: Text {
      if is_pass_result(word) or is_fail_result(word) { @finder.names.has(word) }
    })
    and every index in 0..program.tests.size {
      @terms.any(term => term is :test(test) and test == index)
    }
}

spec fn spells(name: Str, term: Term, program: Program) -> Bool {
  match term {
    :pass => is_pass_result(name)
    :failed => is_fail_result(name)
    :test(index) => program.tests.get(index) is some(test) and test.name == name
  }
}

// Whether the line's first field is all or part of a name that's there in full.
spec fn Vocabulary.begins_with_name(self, line: [u8]) -> Bool {
  any name: Match {
    is_whole_name(name, @finder.names, line)
      and name.start <= fields.start_of_first(line) < name.end
  }
}

spec fn keyword_of(line: Line) -> Keyword? {
  match line {
    :lot(_) => :lot
    :wafer(_) => :wafer
    :die(_, _) => :die
    :bin(_) => :bin
    :pass(_) | :failure(_) | :unclear(_, _) | :other => none
  }
}

spec fn Vocabulary.has_term(self, found: [Match], term: Term) -> Bool {
  found.any(each => @terms.get(each.index) == term)
}

spec fn Vocabulary.names_many(self, found: [Match]) -> Bool {
  any first in found {
    @terms.get(first.index) is some(:test(one))
      and found.any(second => @terms.get(second.index) is some(:test(other)) and one != other)
  }
}

// Whether `reading` is right for a line of results in which these names were found.
spec fn Vocabulary.is_reading_of(self, reading: Line, line: [u8], found: [Match]) -> Bool {
  says_pass = @has_term(found, :pass)
  says_fail = @has_term(found, :failed)
  names_a_test = found.any(each => @terms.get(each.index) is some(:test(_)))
  names_many = @names_many(found)

  match reading {
    :pass(test) => says_pass and not says_fail and @has_term(found, :test(test)) and not names_many
    :failure(test) =>
      says_fail and not says_pass and @has_term(found, :test(test)) and not names_many
    :unclear(flaw, is_failing) => is_failing == says_fail and match flaw {
      :both_results => says_fail and says_pass
      :many_tests => says_fail and names_many
      :unknown_test => says_fail and not names_a_test
      :neither_result => names_a_test and not says_fail and not says_pass
      :unread_fail => not says_fail and has_letters_fail(line)
      :no_bin => false
    }
    :other => not says_fail
      and if says_pass {
        names_many or not names_a_test
      } else {
        not (names_a_test or has_letters_fail(line))
      }
    :lot(_) | :wafer(_) | :die(_, _) | :bin(_) => false
  }
}

// Whether the line has the letters "fail", in any case, other than in the field Pass/Fail.
spec fn has_letters_fail(line: [u8]) -> Bool {
  any at in 0..line.size - 3 {
    line[at..at + 4].equals_no_case_ascii("fail") and not is_heading(line, at - 5, at + 4)
  }
}

// Whether that part of the line is a whole field, and is Pass/Fail in any case.
spec fn is_heading(line: [u8], start: Int, end: Int) -> Bool {
  0 <= start <= end <= line.size
    and line[start..end].equals_no_case_ascii("pass/fail")
    and (start == 0 or is_separator(line[start - 1]))
    and (end == line.size or is_separator(line[end]))
}

// Whether the line has a name with this meaning, as whole fields.
spec fn Vocabulary.spells_out(self, line: [u8], term: Term) -> Bool {
  any name: Match {
    is_whole_name(name, @finder.names, line) and @terms.get(name.index) == term
  }
}
