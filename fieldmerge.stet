// Merges several requesters' GraphQL queries into one, and cuts its answer back into what each of
// them asked for. README.md has an example.

pub module

import ./src/batch
import ./src/catalog
import ./src/reader
import ./src/refusals
import ./src/schema

pub type Catalog = catalog.Catalog
pub type Request = catalog.Request
pub type Batch = batch.Batch
pub type Reader = reader.Reader

pub type SchemaError = schema.SchemaError
pub type RequestError = refusals.RequestError
pub type ValueProblem = refusals.ValueProblem
pub type AnswerError = reader.AnswerError
pub type AnswerProblem = reader.AnswerProblem
