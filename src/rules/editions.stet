// What a reader asks for, and what a copy is a copy of.
import json { Json }
import sql { Row }

// The Sámi languages, by their ISO 639-3 codes. The collective code smi is left out on purpose,
// since a reader of one language often can't read another.
pub type Language =
  | sma  // South
  | sju  // Ume
  | sje  // Pite
  | smj  // Lule
  | sme  // North
  | sjk  // Kemi
  | smn  // Inari
  | sms  // Skolt
  | sia  // Akkala
  | sjd  // Kildin
  | sjt  // Ter

pub Language is Json
pub Language is Row

// A book in one language.
pub data Edition { book_id: Int, language: Language }
pub Edition is Json
pub Edition is Row
