// The routes by which administrators see proposals for better bases, and act on them.
import error
import json { Json }
import server/http { Request, Response }
import server/verbs { Verbs }
import ./access { Admin }
import ./conversions { Command }
import ./listing { Listing, Paging }
import ./queries
import ./reviews
import ./state { Proposal, State, Status, database }
import ./statements

pub fn add_routes(edit router: http.Router<Text>) {
  router.read("GET /proposals", list)
  router.read("GET /proposals/:id", show)
  router.write("POST /proposals/:id/:command", act)
  router.write("POST /families/:id/review", request_review)
}

data ConversionView { new_family: Text, percent_done: Int, converted: Int, saved_bytes: Int }

data ProposalView is Json {
  id: Text,
  family: Text,
  status: Status,
  proposed_at: Moment,
  estimated_saving: Int,
  candidate: Text?,
  conversion: ConversionView?,
}

fn view(state: State, id: Str, proposal: Proposal) -> ProposalView {
  candidate = state.member_at(proposal.family, proposal.position)
  ProposalView {
    id,
    family: proposal.family,
    status: proposal.status,
    proposed_at: proposal.proposed_at,
    estimated_saving: proposal.estimated_saving,
    candidate: candidate.map(((key, _)) => statements.path_of(key)),
    conversion: proposal.conversion.map(conversion => ConversionView {
      new_family: conversion.target,
      percent_done: conversion.next_position * 100 / conversion.end_position,
      converted: conversion.converted,
      saved_bytes: conversion.saved_bytes,
    }),
  }
}

// Lists the newest first.
fn list(_: Admin, request: Request, paging: Paging) -> Listing<ProposalView> {
  database.read(request, state => {
    rows = state.proposals.all().reversed()
    Listing.of(rows.page(paging.cursor, paging.limit, (id, proposal) => view(state, id, proposal)))
  })
}

fn show(_: Admin, request: Request, id: Str) -> ProposalView {
  database.read(request, state => view(state, id, error.found(state.proposals.get(id))))
}

fn act(admin: Admin, request: Request, id: Str, command: Command) -> Response {
  queries.require_only(request, [])
  database.write(request, admin, (state, tx) => {
    proposal = conversions.apply(edit state, edit tx, id, command)
    http.json_of(200, view(state, id, proposal))
  })
}

fn request_review(admin: Admin, request: Request, id: Str) -> Response {
  queries.require_only(request, [])
  database.write(request, admin, (state, tx) => {
    _ = error.found(state.families.get(id))
    reviews.request(edit tx, id)
    http.empty(202)
  })
}
