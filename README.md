# Lore Without Loose Ends

A TCP server that sends a fictional encyclopedia in installments. SPEC.md says what it's for.
