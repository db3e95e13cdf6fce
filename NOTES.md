# Notes

## Open questions about the spec
- **How is a driver supplied?** SPEC.md doesn't say. Here it's a program in any language, which gets file operations and reaches its blocks through standard input and output. Its structures are described in a layout file.
- **What is a step?** Here it's one read or write of a block, or a unit of work that the driver reports. A driver that loops without doing either is stopped by a time limit, and reported as a hang.

## Rules that must always hold
1. Each trial starts from a clean volume. Nothing that one trial does reaches another.
2. A trial's volume differs from the clean one in exactly one field, apart from its checksums.
3. Wrong data returned without an error is always classed as silent corruption, whatever else happens in the trial.
4. A trial that exceeds its step allowance is stopped and reported.
5. A driver is blamed only for what the planted error caused. If it or the layout is wrong about a clean volume, no trial runs.
6. Every trial that ran is counted in the report, under each symptom that it showed.
