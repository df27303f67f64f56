# Shared Plant Name Checklist

An HTTP service where botanists jointly split and combine species. SPEC.md describes it.
