#!/usr/bin/env python3
"""Runs the built program, $PROGRAM, on a large docket and on awkward letters.

It checks the JSON against the comments, and then the listing and the digest against the JSON. An
argument sets the number of comments in the docket.
"""
import collections
import csv
import itertools
import json
import os
import random
import subprocess
import sys
import time

rng = random.Random(1)
vocabulary = [a + b + c for a in "bdfgklmnpr" for b in "aeioué" for c in ("ra", "lo", "nu", "te")]
objection = "We measured “lead”,\r\nso fix § 3.2(a)."


def sentences(count):
    return [" ".join(rng.choices(vocabulary, k=rng.randint(8, 22))) + "." for _ in range(count)]


def quoted(quote):
    return json.dumps(quote["text"], ensure_ascii=False)


def passage_lines(passage):
    yield f"  {quoted(passage['quote'])}"
    if passage["authorship"] == "edited":
        if not passage["added"]:
            yield "    nothing added: it was cut, reordered or split"
        for quote in passage["added"]:
            yield f"    added: {quoted(quote)}"
    for finding in passage["findings"]:
        note = "" if finding["is_added"] else " (the template's words)"
        yield f"    {finding['criterion']}: {quoted(finding['quote'])}{note}"


def count_lines(report):
    def comments(items):
        return "1 comment" if len(items) == 1 else f"{len(items):,} comments"

    copies = "{form_letters} form, {personalized} personalized".format_map
    totals = report["totals"]
    yield f"{comments(report['assessments'])}: {copies(totals)}, {totals['originals']} original"
    if report["campaigns"]:
        yield from ["", "Templates"]
    for campaign in report["campaigns"]:
        yield f"  {campaign['template']}: {copies(campaign)}"
    yield from ["", "Sections"]
    for topic in report["topics"]:
        yield f"  {topic['section']}: {comments(topic['comments'])}"


def heading_lines(each):
    source = f" from {each['template']}" if each["kind"] == "personalized" else ""
    yield from ["", f"[{each['priority']}] {each['id']}, {each['kind']}{source}"]
    if each["topics"]:
        yield f"  topics: {', '.join(each['topics'])}"
    if each["kind"] == "original" and not each["passages"]:
        yield "  (It has no words.)"


def listing_lines(report):
    yield from count_lines(report)
    for at in report["reading_order"]:
        each = report["assessments"][at]
        yield from heading_lines(each)
        for passage in each["passages"]:
            yield from passage_lines(passage)


def digest_lines(report, digest):
    # In these dockets, passages are only the same if they're written alike.
    def text_of(passage):
        return passage["quote"]["text"]

    def labels(passages):
        return ", ".join(f"#{numbers[text_of(passage)]}" for passage in passages)

    assessments = report["assessments"]
    holders = {}
    for at in report["reading_order"]:
        for position, passage in enumerate(assessments[at]["passages"]):
            first = {"comment": at, "passage": position, "comments": [at]}
            comments = holders.setdefault(text_of(passage), first)["comments"]
            if comments[-1] != at:
                comments.append(at)
    shared = {text: each for text, each in holders.items() if len(each["comments"]) > 1}
    numbers = {text: n for n, text in enumerate(shared, 1)}
    assert digest["shared"] == list(shared.values())
    named = [entry["comment"] for entry in digest["entries"]] + digest["nothing_new"]
    assert sorted(named) == sorted(report["reading_order"])

    yield from count_lines(report)
    total = sum(len(each["passages"]) for each in assessments)
    shown = sum(len(entry["quoted"]) for entry in digest["entries"])
    yield from ["", f"Digest: {total} passage{'' if total == 1 else 's'}, {shown} quoted"]
    for entry in digest["entries"]:
        each = assessments[entry["comment"]]
        yield from heading_lines({**each, **entry})
        positions = set(entry["quoted"])
        runs = itertools.groupby(enumerate(each["passages"]), lambda pair: pair[0] in positions)
        for is_quoted, pairs in runs:
            passages = [passage for _, passage in pairs]
            if not is_quoted:
                yield f"  repeats: {labels(passages)}"
                continue
            for passage in passages:
                quote, *rest = passage_lines(passage)
                yield quote
                if same := shared.get(text_of(passage)):
                    yield f"    {labels([passage])}, in {len(same['comments'])} comments"
                yield from rest

    ids = collections.defaultdict(list)
    for at in digest["nothing_new"]:
        ids[labels(assessments[at]["passages"])].append(assessments[at]["id"])
    if ids:
        yield from ["", "Nothing new"]
    for label, each in ids.items():
        yield f"  {label}: {', '.join(each)}"


def compare(output, lines):
    for actual, expected in itertools.zip_longest(output.split("\n"), [*lines, ""]):
        assert actual == expected, f"the output has {actual!r:.200} in place of {expected!r:.200}"


def run(*flags):
    command = [os.environ["PROGRAM"], "setup.json", "comments.csv", *flags]
    return subprocess.run(command, check=True, stdout=subprocess.PIPE, timeout=300).stdout.decode()


def triage(title, templates, texts):
    setup = {
        "templates": [{"name": str(n), "text": text} for n, text in enumerate(templates)],
        "sections": [f"{a}.{b}" for a in range(1, 21) for b in range(1, 11)],
        "evidence": ["we measured"] + [f"{word} data" for word in vocabulary],
    }
    with open("setup.json", "w") as file:
        json.dump(setup, file)
    with open("comments.csv", "w", encoding="utf-8", newline="") as file:
        csv.writer(file).writerows([("id", "text"), *enumerate(texts)])

    start = time.monotonic()
    output = run("--json")
    print(f"{title}: {os.path.getsize('comments.csv') >> 20} MB, {time.monotonic() - start:.1f} s")

    report = json.loads(output)
    assessments = report["assessments"]
    assert [each["id"] for each in assessments] == [str(n) for n in range(len(texts))]
    assert sum(report["totals"].values()) == len(texts)
    to_read = [n for n, each in enumerate(assessments) if each["kind"] != "form_letter"]
    assert sorted(report["reading_order"]) == to_read
    for text, assessment in zip(texts, assessments):
        original = text.encode()
        assert (assessment["priority"] == "high") == ("We measured" in text)
        for passage in assessment["passages"]:
            findings = [finding["quote"] for finding in passage["findings"]]
            for quote in [passage["quote"], *passage["added"], *findings]:
                assert original[quote["start"] : quote["end"]].decode() == quote["text"]

    compare(run(), listing_lines(report))

    digested = json.loads(run("--json", "--digest"))
    digest = digested.pop("digest")
    assert digested == report
    compare(run("--digest"), digest_lines(report, digest))
    return report


def large_docket(size):
    templates = [sentences(20) for _ in range(50)]
    kinds = rng.choices(["form_letter", "personalized", "original"], [6, 3, 1], k=size)
    sources = [None if kind == "original" else rng.randrange(len(templates)) for kind in kinds]
    texts = []
    for kind, source in zip(kinds, sources):
        letter = sentences(20) if kind == "original" else list(templates[source])
        if kind == "personalized":
            letter.insert(rng.randint(0, len(letter)), objection)
        texts.append(" ".join(letter))

    report = triage(f"{size} comments", [" ".join(each) for each in templates], texts)
    sent = collections.Counter(zip(kinds, sources))
    assert report["campaigns"] == [
        {
            "template": str(n),
            "form_letters": sent["form_letter", n],
            "personalized": sent["personalized", n],
        }
        for n in range(len(templates))
    ]

    objectors = [n for n, kind in enumerate(kinds) if kind == "personalized"]
    assert report["reading_order"][: len(objectors)] == objectors
    for topic in report["topics"]:
        assert topic["comments"] == (objectors if topic["section"] == "3.2" else [])

    assessments = report["assessments"]
    assert [each["kind"] for each in assessments] == kinds
    for each in assessments:
        if each["kind"] == "personalized":
            assert [passage["quote"]["text"] for passage in each["passages"]] == [objection]
            assert each["topics"] == ["3.2"]


def awkward_letters():
    long_letter = " ".join(sentences(5_000))
    repeats = "no " * 100_000
    triage("a long template", [long_letter], [f"{long_letter} {objection}"])
    triage("one word repeated", [repeats], [f"{repeats}{objection} {repeats}"])
    triage("short sentences", [long_letter], [long_letter + " No." * 100_000])
    triage("one long sentence", [], ["We measured 3.2 " * 100_000])
    triage("one long word", [], ["x" * 2_000_000, "3." * 1_000_000, "e" + "\u0301\u0323" * 200_000])


def filled_blanks():
    form = "I urge you to withdraw the rule. I am a {} and bara data show that {} will suffer."
    fillings = [("nurse", "Ames")] * 20_000 + [("and bara " * 100_000, "will suffer " * 100_000)]
    texts = [form.format(*each) for each in fillings]
    report = triage("filled blanks", [form.format("___", "___")], [*texts, objection])
    assert report["reading_order"][0] == len(texts)
    for filling, assessment in zip(fillings, report["assessments"]):
        [passage] = assessment["passages"]
        assert [quote["text"] for quote in passage["added"]] == [each.strip() for each in filling]


def blanks_on_their_own_lines():
    lines = [f"bara data {n}" for n in range(2_000)]
    opening = "I urge you to withdraw the rule. " * 2_000
    template = opening + "\n___\n".join(lines)
    fillings = [["mine"], ["mine", "___"], ["mine", "mine", ""]]
    texts = [opening + lines[0]] * len(fillings)
    for at, each in enumerate(fillings):
        for word, line in zip(itertools.cycle(each), lines[1:]):
            texts[at] += f"\n{word}\n{line}"
    report = triage("blanks on their own lines", [template], texts)
    for text, assessment in zip(texts, report["assessments"]):
        added = [quote["text"] for passage in assessment["passages"] for quote in passage["added"]]
        assert added == ["mine"] * text.count("mine")


def long_lists_of_labels():
    numbers = ["3.2(a)", "3.2" + "(1)" * 100_000, f"3.2({'1' * 1_000_000})(a)"]
    texts = [number + ", (b)" * 100_000 for number in numbers]
    for assessment in triage("long lists of labels", [], texts)["assessments"]:
        [passage] = assessment["passages"]
        quotes = [finding["quote"]["text"] for finding in passage["findings"]]
        assert quotes == ["3.2"] + ["(b)"] * 100_000


def unlisted_campaigns(size):
    campaigns = [" ".join(sentences(2)) for _ in range(50)]
    endings = ["", " Signer {}.", f" {objection} Signer {{}}."]
    texts = [rng.choice(campaigns) + rng.choice(endings).format(n) for n in range(size)]
    triage("unlisted campaigns", [], texts)

    items = [f"Item {n}." for n in range(30_000)]
    texts = [items, items, [f"Item {n}. Mine {n}." for n in range(10_000)] + items[:100]]
    triage("long runs of repeats", [], [" ".join(each) for each in texts])


def exported_docket(size):
    def exported(text):
        codes = {"“": "&ldquo;", "”": "&rdquo;", "§ ": "&sect;&nbsp;", "\r\n": "<br/>"}
        for plain, code in codes.items():
            text = text.replace(plain, code)
        return text

    letter = "\r\n\r\n".join(f"“{each}”" for each in sentences(10))
    texts = [exported(text) for text in (letter, f"{letter}\r\n\r\n{objection}")] * (size // 2)
    report = triage("an exported docket", [letter], texts)
    assert report["totals"]["form_letters"] == size // 2
    for each in report["assessments"][1::2]:
        assert [passage["quote"]["text"] for passage in each["passages"]] == [exported(objection)]
        assert each["topics"] == ["3.2"]

    texts = ["No<br><br>" * 100_000, "<br>&nbsp;" * 200_000, "<br&amp" * 200_000, "&amp;" * 200_000]
    report = triage("dense markup", [], texts)
    assert [len(each["passages"]) for each in report["assessments"]] == [100_000, 0, 1, 1]


docket_size = int(sys.argv[1]) if len(sys.argv) > 1 else 20_000
large_docket(docket_size)
unlisted_campaigns(docket_size)
exported_docket(docket_size)
awkward_letters()
filled_blanks()
blanks_on_their_own_lines()
long_lists_of_labels()
