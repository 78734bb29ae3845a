import page

// The article's width in pixels. The drawings use it to keep their lettering at a readable size.
pub var width = 840.0

task follow_width {
  await page.watch_rect("article", found => {
    if found is some(rect) and rect.width > 0.0 { @width = rect.width.round() }
  })
}
