// The choices that shape a painting.
import ./rules/paint { Body, Pigment }

pub table Spout | label: Str {
  drops         | "Drops"
  stream        | "Stream"
}

pub data Setup { pigment: Pigment = :red, body: Body = :thin, spout: Spout = :drops }
