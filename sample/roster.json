{
  "households": [
    {
      "id": "14 Elm St",
      "guardians": [
        {"name": "Maria Lopez", "phones": ["+15555550101", "+15555550102"]},
        {"name": "Tom Reed", "phones": ["+15555550103"]}
      ],
      "children": [
        {"name": "Ana Lopez", "guardians": ["Maria Lopez"]},
        {"name": "Ben Reed", "guardians": ["Tom Reed"]},
        {"name": "Cleo Reed", "guardians": ["Maria Lopez", "Tom Reed"]}
      ]
    },
    {
      "id": "9 Oak Ave",
      "guardians": [
        {"name": "Priya Shah", "phones": ["+15555550104"]}
      ],
      "children": [
        {"name": "Dev Shah", "guardians": ["Priya Shah"]}
      ]
    }
  ]
}
