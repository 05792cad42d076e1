#!/usr/bin/env node
// Two windows that have the survey of 100 works keep each other's changes.
import { close } from "./support/chromium.mjs";
import { smaller } from "./support/surveys.mjs";
import { keeps_all_at_any_pace } from "./support/two_windows.mjs";

const is_kept = await keeps_all_at_any_pace(smaller);
await close();
process.exit(is_kept ? 0 : 1);
