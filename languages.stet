// Ready-made patterns, after those of common file managers and office programs.

pub module

import ./patterns { Pattern }
import ./templates { Template }

pub type Style =
  | word      // Plan copy, Plan copy 2
  | dash      // Plan - Copy, Plan - Copy (2)
  | brackets  // Plan (copy), Plan (copy 2)
  | phrase    // Copy of Plan, Copy (2) of Plan

pub table Language | word: Str | dashed: Str | phrase: Str        | numbered_phrase: Str {
  english          | "copy"    | "- Copy"    | "Copy of <base>"   | "Copy (<n>) of <base>"
  german           | "Kopie"   | "- Kopie"   | "Kopie von <base>" | "Kopie (<n>) von <base>"
  dutch            | "kopie"   | "- kopie"   | "Kopie van <base>" | "Kopie (<n>) van <base>"
  swedish          | "kopia"   | "- kopia"   | "Kopia av <base>"  | "Kopia (<n>) av <base>"
  french           | "copie"   | "- Copie"   | "Copie de <base>"  | "Copie (<n>) de <base>"
  spanish          | "copia"   | "- copia"   | "Copia de <base>"  | "Copia (<n>) de <base>"
  italian          | "copia"   | "- Copia"   | "Copia di <base>"  | "Copia (<n>) di <base>"
  portuguese       | "cópia"   | "- Cópia"   | "Cópia de <base>"  | "Cópia (<n>) de <base>"
  russian          | "копия"   | "— копия"   | "Копия <base>"     | "Копия (<n>) <base>"
  japanese         | "コピー"  | "- コピー"  | "<base>のコピー"   | "<base>のコピー <n>"
  chinese          | "副本"    | "- 副本"    | "<base>的副本"     | "<base>的副本 <n>"
  korean           | "복사본"  | "- 복사본"  | "<base>의 사본"    | "<base>의 사본 <n>"
}

pub fn pattern(language: Language, style: Style = :word) -> Pattern {
  (first, numbered) = match style {
    :word => ("<base> {language.word}", "<base> {language.word} <n>")
    :dash => ("<base> {language.dashed}", "<base> {language.dashed} (<n>)")
    :brackets => ("<base> ({language.word})", "<base> ({language.word} <n>)")
    :phrase => (copy language.phrase, copy language.numbered_phrase)
  }

  Pattern(first, numbered) catch e { panic("{e}") }
}

// Plan (1), Plan (2)
pub const number_in_brackets: Pattern = Pattern.numbered("<base> (<n>)", 1) catch e { panic("{e}") }

// Plan 2, Plan 3
pub const bare_number: Pattern = Pattern.numbered("<base> <n>") catch e { panic("{e}") }

// Returns the patterns of these languages in every style, and the two that need no language.
pub fn patterns_of(languages: [Language]) -> List<Pattern> {
  worded = languages.flat_map(language => Style.all.map(style => pattern(language, style)))

  // Without these, "Plan - Copy 2" would be read as a copy of "Plan -".
  mixed = languages.map(language => Pattern.numbered("<base> {language.dashed} <n>") catch e {
    panic("{e}")
  })

  worded + mixed + [number_in_brackets, bare_number]
}

pub const all_patterns: List<Pattern> = patterns_of(Language.all)

// Those whose markers follow the base with no separator, as "のコピー" does.
internal const joined_templates: List<Template> = all_patterns
  .flat_map(each => each.templates())
  .filter(template => template.after.first() is some(:literal(text)) and not text.starts_with(" "))
