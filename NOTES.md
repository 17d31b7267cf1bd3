# Notes

## Open questions
- **Who may download?** SPEC.md names no accounts, so anyone who can reach the port may fetch any file in the served folder, and nothing is encrypted. Joining a download takes its random id.
- **Should a download outlive its last link?** SPEC.md only promises that nothing is lost while another link survives, so a download is forgotten when its last link goes.

## Rules that must always hold
1. I'm never sent more ahead of a gap than my buffer holds.
2. If I lose a link, or one stalls, I still get the whole file as long as another survives.
3. Each byte of the file is credited to exactly one of my links, and duplicates are counted separately.
4. Each range goes to the link that's expected to deliver it soonest, and is only duplicated when its link holds up the rest.
5. The pieces that I'm sent all come from one version of the file that I asked for.
6. Nobody can read a file outside the served folder, or join my download without its id.
