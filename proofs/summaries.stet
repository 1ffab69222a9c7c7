// A group's key and spans say all that a pass needs to know about its records.

part of pairing

spec fn Group.is_summary(self, pass: Pass) -> Bool {
  @records.size > 0
    and are_spans_for(@spans, pass.tolerances)
    and (every record in @records { has_values(record, pass.equal, @key) })
    and every at, span in @spans { is_span_of(span, @records, pass.tolerances[at]) }
}

spec fn are_spans_for(spans: [Span], tolerances: [Tolerance]) -> Bool {
  spans.size == tolerances.size and every span in spans { span.is_small() }
}

spec fn records_of(groups: [Group]) -> [[read Record]] { groups.map(group => group.records) }

spec fn are_summaries(groups: [Group], pass: Pass) -> Bool {
  every group in groups { group.is_summary(pass) }
}

spec fn has_values(record: Record, fields: [Text], values: [Value]) -> Bool {
  values.size == fields.size
    and every at, field in fields { record.fields.get(field) == values[at] }
}

spec fn is_grouping(
  by_values: Map<List<Value>, List<read Record>>,
  records: [read Record],
  fields: [Text],
) -> Bool {
  by_values.entry_list().map(entry => entry.key) == distinct_values(records, fields)
    and (every record in records { by_values.has(values_in(record, fields)) })
    and every values, batch in by_values {
      batch.size > 0
        and identical(batch, records.filter(record => values_in(record, fields) == values))
        and every record in batch { has_values(record, fields, values) }
    }
}

// Whether the records could form a group.
spec fn is_batch(records: [read Record], pass: Pass) -> Bool {
  records.size > 0 and every record in records {
    is_comparable(record, pass)
      and every field in pass.equal { record.fields.get(field) == records[0].fields.get(field) }
  }
}

spec fn is_span_of(span: Span, records: [read Record], tolerance: Tolerance) -> Bool {
  field = tolerance.field
  match tolerance.measure {
    :amount => span.low == total(records, field) and span.high == span.low
    :days => (every record in records { span.low <= number_in(record, field) <= span.high })
      and (any record in records { number_in(record, field) == span.low })
      and any record in records { number_in(record, field) == span.high }
  }
}

proof fn links_are_candidates(graph: Graph, pass: Pass) {
  require are_summaries(graph.left, pass), are_summaries(graph.right, pass)
  require identical(graph.tolerances, pass.tolerances)

  round = graph.round(pass)

  require (graph.listed is not none) == round.combines()
  require if graph.listed is some(links) {
    links.is_for(graph.left, graph.right) and every i in 0..graph.left.size {
      every j in 0..graph.right.size {
        (any other in links.left[i] { other == j }) == round.share_a_fit(i, j)
      }
    }
  }

  claim graph.is_for(pass)
}

proof fn summaries_decide(left: Group, right: Group, pass: Pass) {
  require left.is_summary(pass), right.is_summary(pass)

  claim fits(left, right, pass.tolerances) == are_candidates(left.records, right.records, pass)
}

// Whether the graph links just the groups that the rules do.
spec fn Graph.is_for(self, pass: Pass) -> Bool {
  are_summaries(@left, pass)
    and are_summaries(@right, pass)
    and identical(@tolerances, pass.tolerances)
    and (@listed is not none) == @round(pass).combines()
    and every i in 0..@left.size {
      every j in 0..@right.size { @links(i, j) == @round(pass).links(i, j) }
    }
}

spec fn Graph.round(self, pass: Pass) -> Round {
  Round { pass, left: records_of(@left), right: records_of(@right) }
}
